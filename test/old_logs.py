#!/usr/bin/env python3
"""A busy log beside many old ones.

Pass a number of old logs and a number of requests a second to try another load.
"""
import gzip
import os
import subprocess
import sys
import time

from rig import LOG, Stopwatch, fresh_state, log_line, log_requests, wait_for_hits, watching, write


def share_of_a_core(watcher, rate, seconds=4):
    stopwatch, used = Stopwatch(), watcher.cpu_seconds()
    for number in range(rate * seconds):
        log_requests(["/index.html"], status=200)
        time.sleep(max(number / rate - stopwatch.seconds(), 0))
    return (watcher.cpu_seconds() - used) / stopwatch.seconds()


def try_load(old_logs, lines_each, rate, is_compressed=False):
    kind = "compressed" if is_compressed else "plain"
    with fresh_state(f"{old_logs}-{kind}"):
        numbers = range(1, old_logs + 1)
        for number in numbers:
            write(f"{LOG}.{number}", log_line(f"client-{number}", "/x") * lines_each)
        if is_compressed:
            subprocess.check_call(["gzip", *(f"{LOG}.{number}" for number in numbers)])
        hits = old_logs * lines_each

        with watching() as watcher:
            wait_for_hits(hits, "/x", 60)
            share = share_of_a_core(watcher, rate)
            print(f"{old_logs} {kind} logs, {rate} requests a second: {share:.0%} of a core")
            assert share < 0.15

            log_requests(["/x"])
            os.rename(LOG, f"{LOG}.{old_logs + 1}")
            log_requests(["/x"], path=f"{LOG}.{old_logs + 1}")
            write(LOG, log_line("new-client", "/x"))
            wait_for_hits(hits + 3, "/x", 10)
            if is_compressed:
                with gzip.open(f"{LOG}.7.gz", "at") as file:
                    file.write(log_line("late-client", "/x"))
            else:
                log_requests(["/x"], path=f"{LOG}.7")
            wait_for_hits(hits + 4, "/x", 60)

        with watching():
            pass
        wait_for_hits(hits + 4, "/x", 0)


if len(sys.argv) > 1:
    try_load(old_logs=int(sys.argv[1]), lines_each=1, rate=int(sys.argv[2]))
else:
    for is_compressed in False, True:
        try_load(old_logs=365, lines_each=20, rate=1000, is_compressed=is_compressed)
        try_load(old_logs=1500, lines_each=1, rate=100, is_compressed=is_compressed)
