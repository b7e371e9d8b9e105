#!/usr/bin/env python3
"""A site's everyday changes, made with the tools that editors use."""
import subprocess

from rig import fresh_state, log_requests, read, wait_for, watching

MENU = "caf%C3%A9%20menu.html"


def shell(commands):
    subprocess.run(["sh", "-euc", commands], check=True)


def wait_for_table(*rows):
    text = "".join(f"{row}\n" for row in rows)
    wait_for(f"the table {rows}", lambda: read("state/redirects.txt") == text, 20)


with fresh_state("everyday", ["/news/merger.html", "/news/café menu.html", "/about.html"]):
    shell("mv site first && ln -s first site")
    with watching("200ms") as watcher:
        # A folder moves into one that's only just been made.
        shell("mkdir -p site/archive/2026 && mv site/news site/archive/2026/")
        log_requests(["/news/merger.html", r"/news/caf\xC3\xA9%20menu.html"])
        wait_for_table(
            f"/news/{MENU} /archive/2026/news/{MENU}",
            "/news/merger.html /archive/2026/news/merger.html",
        )

        # One page is deleted, and another is rewritten as a new file, moved and rewritten again.
        shell("""
            rm site/archive/2026/news/caf*
            sed -i s/merger/takeover/ site/archive/2026/news/merger.html
            mv site/archive/2026/news/merger.html site/merger.html
            sed -i.bak s/takeover/merger/ site/merger.html
        """)
        wait_for_table("/news/merger.html /merger.html")
        watcher.kill()

    # A page moves and the log rotates while the watcher is dead.
    shell("mv site/about.html site/company.html")
    log_requests(["/about.html"])
    shell("mv logs/access.log logs/access.log.1")
    with watching("200ms"):
        wait_for_table("/about.html /company.html", "/news/merger.html /merger.html")

        # A release points the site at a fresh copy, where work goes on.
        shell("cp -r first second && echo new > second/about.html && ln -sfn second site")
        wait_for_table("/news/merger.html /merger.html")
        shell("mv site/merger.html site/deal.html")
        log_requests(["/merger.html"])
        wait_for_table("/merger.html /deal.html", "/news/merger.html /deal.html")

        # A copy isn't a proven move, even if the new file gets the old one's inode number.
        shell("rm site/deal.html && printf /news/merger.html > site/deals.html")
        wait_for_table()
