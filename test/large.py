#!/usr/bin/env python3
"""A large site and a long log, with more renames at once than the kernel's queue holds.

Pass a number of pages to try another size.
"""
import os
import sys

from rig import LOG, Stopwatch, fresh_state, log_line, report, table, wait_for, watching

PAGES = int(sys.argv[1]) if len(sys.argv) > 1 else 30_000

stopwatch = Stopwatch()
names = [f"{page // 100}/story-number-{page}" for page in range(PAGES)]
with fresh_state("large", (f"/news/{name}.html" for name in names)):
    with open(LOG, "w") as log:
        for number, name in enumerate(names):
            log.write(log_line("10.0.0.1", f"/news/{name}.html", 200) * 8)
            log.write(log_line("10.0.0.1", f"/news/{name}.html"))
            log.write(log_line("10.0.0.2", f"/probe/{number}.php"))
        log.write(log_line("10.0.0.3", "/news/0/stroy-number-7.html") * 5)
    stopwatch.lap("setting up")

    with watching("500ms") as watcher:
        stopwatch.lap("the first look")
        os.rename("site/news", "site/archive")
        expected = {f"/news/{name}.html": f"/archive/{name}.html" for name in names}
        wait_for("the moved folder", lambda: table() == expected)
        stopwatch.lap("reading the log and moving every page")

        watcher.pause()
        for name in names:
            os.rename(f"site/archive/{name}.html", f"site/archive/{name}.htm")
        watcher.resume()
        expected = {f"/news/{name}.html": f"/archive/{name}.htm" for name in names}
        wait_for("the renamed pages", lambda: table() == expected)
        stopwatch.lap("recovering from lost events")
        print(f"peak memory: {watcher.peak_megabytes():.0f} MB")

    stopwatch.lap("stopping")
    first_rows = [(5, "typo", "/news/0/stroy-number-7.html"), (1, "unknown", "/probe/0.php")]
    assert report()[:2] == first_rows
    stopwatch.lap("the report")
