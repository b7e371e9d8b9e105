#!/usr/bin/env python3
"""However many pages go through one working name, the table and commands follow within seconds."""
import os
import shutil
import time

from rig import LOG, log_requests, start_command, start_watcher, stop_watcher, table, wait_for, write

PAGES = 50_000


def generate():
    for number in range(PAGES):
        write("site/news/work", "story")
        os.rename("site/news/work", f"site/news/{number}.html")


def remove_all():
    shutil.rmtree("site/news")


def rename_another_folder():
    os.rename("site/other", "site/another")
    log_requests(["/" + "x" * 1099])


def check(existing, edit, afterward):
    name = f"{edit.__name__}, then {afterward.__name__}"
    os.makedirs(f"{name}/site/news")
    os.chdir(name)
    for page in ["p", "other/o", *(f"news/{number}" for number in range(existing))]:
        write(f"site/{page}.html", page)
    write(LOG, "")

    watcher = start_watcher("2s")
    try:
        edit()
        afterward()
        os.rename("site/p.html", "site/q.html")
        log_requests(["/p.html"])
        started = time.monotonic()
        command = start_command("dismiss", "/z")
        wait_for(name, lambda: table() == {"/p.html": "/q.html"} and command.poll() == 0, 10)
        print(f"{name}: {time.monotonic() - started:.1f} s")
        stop_watcher(watcher)
    finally:
        watcher.kill()
    os.chdir("..")


check(0, generate, remove_all)
check(PAGES, generate, rename_another_folder)
