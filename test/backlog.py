#!/usr/bin/env python3
"""A page moves into a brand-new folder, and the site is due to settle between the two events.

The fake kernel hands over its whole queue at once, so only a real one can split them.
"""
import os
import time

from rig import back_up_the_queue, fresh_state, log_requests, table, wait_for, watching, write

with fresh_state("backlog", ["/about.html"]):
    log_requests(["/about.html"])
    with watching() as watcher:
        # With this change waiting, the watcher will be overdue to settle when it wakes.
        write("site/ticker.json", "")
        time.sleep(0.1)
        watcher.pause()

        os.mkdir("site/company")
        back_up_the_queue()
        os.rename("site/about.html", "site/company/about.html")
        time.sleep(2)

        watcher.resume()
        wait_for("the redirect", lambda: table() == {"/about.html": "/company/about.html"}, 20)
