#!/usr/bin/env python3
"""A page moves into a brand-new folder, and the site is due to settle between the two events.

The fake kernel hands over its whole queue at once, so only a real one can split them.
"""
import os
import signal
import time

from rig import LOG, log_line, start_watcher, table, wait_for, write

write("site/about.html", "about us")
write(LOG, log_line("10.0.0.1", "/about.html"))

watcher = start_watcher("300ms")
try:
    # With this change waiting, the watcher will be overdue to settle when it wakes.
    write("site/ticker.json", "")
    time.sleep(0.1)
    watcher.send_signal(signal.SIGSTOP)

    os.mkdir("site/company")
    for number in range(3000):
        write(f"site/.{'x' * 200}{number}", "")
    os.rename("site/about.html", "site/company/about.html")
    time.sleep(2)

    watcher.send_signal(signal.SIGCONT)
    wait_for("the redirect", lambda: table() == {"/about.html": "/company/about.html"}, 20)
finally:
    watcher.send_signal(signal.SIGCONT)
    watcher.terminate()
    assert watcher.wait() == 0
