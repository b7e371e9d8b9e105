#!/usr/bin/env python3
"""A large site and a long log, with more renames at once than the kernel's queue holds.

Pass a number of pages to try another size.
"""
import os
import signal
import sys
import time

from rig import LOG, log_line, report, start_watcher, table, wait_for, write

PAGES = int(sys.argv[1]) if len(sys.argv) > 1 else 30_000
started = time.monotonic()


def done(step):
    global started
    print(f"{step}: {time.monotonic() - started:.1f} s")
    started = time.monotonic()


names = [f"{page // 100}/story-number-{page}" for page in range(PAGES)]
for name in names:
    write(f"site/news/{name}.html", name)
os.mkdir("logs")
with open(LOG, "w") as log:
    for number, name in enumerate(names):
        log.write(log_line("10.0.0.1", f"/news/{name}.html", 200) * 8)
        log.write(log_line("10.0.0.1", f"/news/{name}.html"))
        log.write(log_line("10.0.0.2", f"/probe/{number}.php"))
    log.write(log_line("10.0.0.3", "/news/0/stroy-number-7.html") * 5)
done("setting up")

watcher = start_watcher("500ms")
try:
    done("the first look")
    os.rename("site/news", "site/archive")
    expected = {f"/news/{name}.html": f"/archive/{name}.html" for name in names}
    wait_for("the moved folder", lambda: table() == expected)
    done("reading the log and moving every page")

    watcher.send_signal(signal.SIGSTOP)
    for name in names:
        os.rename(f"site/archive/{name}.html", f"site/archive/{name}.htm")
    watcher.send_signal(signal.SIGCONT)
    expected = {f"/news/{name}.html": f"/archive/{name}.htm" for name in names}
    wait_for("the renamed pages", lambda: table() == expected)
    done("recovering from lost events")

    with open(f"/proc/{watcher.pid}/status") as status:
        print(next(line for line in status if line.startswith("VmHWM")), end="")
finally:
    watcher.send_signal(signal.SIGCONT)
    watcher.terminate()
    assert watcher.wait() == 0

done("stopping")
assert report()[:2] == [(5, "typo", "/news/0/stroy-number-7.html"), (1, "unknown", "/probe/0.php")]
done("the report")
