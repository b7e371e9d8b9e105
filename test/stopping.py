#!/usr/bin/env python3
"""The watcher is told to stop while the only proof of a move is far back in the kernel's queue."""
import os

from rig import back_up_the_queue, fresh_state, log_requests, table, watching, write

with fresh_state("stopping", ["/about.html"]):
    log_requests(["/about.html"])
    with watching() as watcher:
        watcher.pause()
        back_up_the_queue()
        os.rename("site/about.html", "site/company.html")
        write("site/company.html.tmp", "with its links mended")
        os.rename("site/company.html.tmp", "site/company.html")

    assert table() == {"/about.html": "/company.html"}, table()
