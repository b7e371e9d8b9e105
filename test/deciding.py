#!/usr/bin/env python3
"""Editors' commands on the real kernel: many at once, and on a large folder.

Pass a number of pages to try another size.
"""
import os
import shutil
import signal
import stat
import sys
import time

from rig import LOG, decide, start_command, start_watcher, stop_watcher, table, wait_for, write

PAGES = int(sys.argv[1]) if len(sys.argv) > 1 else 100_000


def orders():
    return [f"state/{name}" for name in os.listdir("state") if name.startswith(".order-")]


write(LOG, "")
write("site/a.html", "story")
watcher = start_watcher("300ms")
try:
    commands = [start_command("redirect", f"/p{number}", "/a.html") for number in range(1, 21)]
    assert [command.wait() for command in commands] == [0] * 20
    watcher.kill()
    watcher.wait()
    assert start_command("redirect", "/x", "/a.html").wait() == 1

    os.rename("site/a.html", "site/b.html")
    watcher = start_watcher("300ms")
    wait_for("the move", lambda: table() == {f"/p{number}": "/b.html" for number in range(1, 21)})
    write("site/new.html", "another story")
    assert decide("redirect", "/p1", "/new.html") == "/p1 /new.html\n"
    assert decide("undo", *table()) == "" and table() == {} and orders() == []

    # Another user's watcher could read the order, and its death ends the wait.
    watcher.send_signal(signal.SIGSTOP)
    command = start_command("dismiss", "/x", umask=0o077)
    wait_for("the order", lambda: orders() and not orders()[0].endswith(".draft"))
    assert os.stat(orders()[0]).st_mode & stat.S_IROTH
    watcher.kill()
    assert command.wait() == 1 and orders() == []
    watcher.wait()

    names = [f"story-{page}.html" for page in range(PAGES)]
    for name in names:
        write(f"site/news/{name}", "")
    watcher = start_watcher("300ms")
    assert decide("decisions") == ""
    for name in names:
        write(f"site/archive/{name}", "")
    shutil.rmtree("site/news")
    decide("dismiss", "/waits-for-the-site-to-settle")

    started = time.monotonic()
    printed = decide("redirect", "--folder", "/news", "/archive")
    seconds = time.monotonic() - started
    print(f"redirecting {PAGES} pages: {seconds:.1f} s")
    assert printed.splitlines() == sorted(f"/news/{name} /archive/{name}" for name in names)
    assert len(table()) == PAGES and seconds < 10 * max(PAGES / 100_000, 1)
    stop_watcher(watcher)
finally:
    watcher.kill()
