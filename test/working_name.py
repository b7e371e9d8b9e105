#!/usr/bin/env python3
"""However many pages go through one working name, the table and commands follow within seconds."""
import os
import shutil

from rig import (
    Stopwatch, fresh_state, log_requests, start_command, table, wait_for, watching, write,
)

PAGES = 50_000


def generate():
    for number in range(PAGES):
        write("site/news/work", "story")
        os.rename("site/news/work", f"site/news/{number}.html")


def remove_all():
    shutil.rmtree("site/news")


def rename_another_folder():
    os.rename("site/other", "site/another")
    log_requests(["/" + "x" * 1099])


def check(existing, edit, afterward):
    name = f"{edit.__name__}, then {afterward.__name__}"
    pages = ["/p.html", "/other/o.html", *(f"/news/{number}.html" for number in range(existing))]
    with fresh_state(name, pages):
        os.makedirs("site/news", exist_ok=True)
        with watching("2s"):
            edit()
            afterward()
            os.rename("site/p.html", "site/q.html")
            log_requests(["/p.html"])
            stopwatch = Stopwatch()
            command = start_command("dismiss", "/z")
            wait_for(name, lambda: table() == {"/p.html": "/q.html"} and command.poll() == 0, 10)
            stopwatch.lap(name)


check(0, generate, remove_all)
check(PAGES, generate, rename_another_folder)
