#!/usr/bin/env python3
"""Editors' commands on the real kernel: many at once, and on a large folder.

Pass a number of pages to try another size.
"""
import os
import shutil
import stat
import sys

from rig import Stopwatch, fresh_state, printed_by, start_command, table, wait_for, watching, write

PAGES = int(sys.argv[1]) if len(sys.argv) > 1 else 100_000


def orders():
    return [f"state/{name}" for name in os.listdir("state") if name.startswith(".order-")]


with fresh_state("deciding", ["/a.html"]):
    with watching() as watcher:
        promos = [f"/p{number}" for number in range(1, 21)]
        commands = [start_command("redirect", promo, "/a.html") for promo in promos]
        assert [command.wait() for command in commands] == [0] * 20
        watcher.kill()
    assert start_command("redirect", "/x", "/a.html").wait() == 1

    os.rename("site/a.html", "site/b.html")
    with watching() as watcher:
        wait_for("the move", lambda: table() == {promo: "/b.html" for promo in promos})
        write("site/new.html", "another story")
        assert printed_by("redirect", "/p1", "/new.html") == "/p1 /new.html\n"
        assert printed_by("undo", *table()) == "" and table() == {} and orders() == []

        # Another user's watcher could read the order, and its death ends the wait.
        watcher.pause()
        command = start_command("dismiss", "/x", umask=0o077)
        wait_for("the order", lambda: orders() and not orders()[0].endswith(".draft"))
        assert os.stat(orders()[0]).st_mode & stat.S_IROTH
        watcher.kill()
        assert command.wait() == 1 and orders() == []

    names = [f"story-{page}.html" for page in range(PAGES)]
    for name in names:
        write(f"site/news/{name}", "")
    with watching():
        assert printed_by("decisions") == ""
        for name in names:
            write(f"site/archive/{name}", "")
        shutil.rmtree("site/news")
        printed_by("dismiss", "/waits-for-the-site-to-settle")

        stopwatch = Stopwatch()
        printed = printed_by("redirect", "--folder", "/news", "/archive")
        seconds = stopwatch.lap(f"redirecting {PAGES} pages")
        assert printed.splitlines() == sorted(f"/news/{name} /archive/{name}" for name in names)
        assert len(table()) == PAGES and seconds < 10 * max(PAGES / 100_000, 1)
