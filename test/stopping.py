#!/usr/bin/env python3
"""The watcher is told to stop while the only proof of a move is far back in the kernel's queue."""
import os
import signal

from rig import LOG, log_line, start_watcher, table, write

write("site/about.html", "about us")
write(LOG, log_line("10.0.0.1", "/about.html"))

watcher = start_watcher("300ms")
try:
    watcher.send_signal(signal.SIGSTOP)
    for number in range(3000):
        write(f"site/.{'x' * 200}{number}", "")
    os.rename("site/about.html", "site/company.html")
    write("site/company.html.tmp", "with its links mended")
    os.rename("site/company.html.tmp", "site/company.html")
finally:
    watcher.terminate()
    watcher.send_signal(signal.SIGCONT)
    assert watcher.wait() == 0

assert table() == {"/about.html": "/company.html"}, table()
