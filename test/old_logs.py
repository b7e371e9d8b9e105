#!/usr/bin/env python3
"""A busy log beside many old ones.

Pass a number of old logs and a number of requests a second to try another load.
"""
import gzip
import os
import subprocess
import sys
import time

from rig import (
    LOG, log_line, log_requests, read, report, start_watcher, stop_watcher, wait_for, write,
)


def cpu_seconds(process):
    fields = read(f"/proc/{process.pid}/stat").rpartition(")")[2].split()
    return (int(fields[11]) + int(fields[12])) / os.sysconf("SC_CLK_TCK")


def share_of_a_core(watcher, rate, seconds=4):
    started, used = time.monotonic(), cpu_seconds(watcher)
    for number in range(rate * seconds):
        log_requests(["/index.html"], status=200)
        time.sleep(max(started + number / rate - time.monotonic(), 0))
    return (cpu_seconds(watcher) - used) / (time.monotonic() - started)


def wait_for_hits(hits, seconds):
    wait_for(f"{hits} hits", lambda: report() == [(hits, "unknown", "/x")], seconds)


def try_load(old_logs, lines_each, rate, is_compressed=False):
    kind = "compressed" if is_compressed else "plain"
    os.makedirs(f"{old_logs}-{kind}/site")
    os.chdir(f"{old_logs}-{kind}")
    write(LOG, "")
    for number in range(1, old_logs + 1):
        write(f"{LOG}.{number}", log_line(f"client-{number}", "/x") * lines_each)
    if is_compressed:
        subprocess.check_call(["gzip", *(f"{LOG}.{number}" for number in range(1, old_logs + 1))])
    hits = old_logs * lines_each

    watcher = start_watcher("300ms")
    try:
        wait_for_hits(hits, 60)
        share = share_of_a_core(watcher, rate)
        print(f"{old_logs} {kind} logs, {rate} requests a second: {share:.0%} of a core")
        assert share < 0.15

        log_requests(["/x"])
        os.rename(LOG, f"{LOG}.{old_logs + 1}")
        log_requests(["/x"], path=f"{LOG}.{old_logs + 1}")
        write(LOG, log_line("new-client", "/x"))
        wait_for_hits(hits + 3, 10)
        if is_compressed:
            with gzip.open(f"{LOG}.7.gz", "at") as file:
                file.write(log_line("late-client", "/x"))
        else:
            log_requests(["/x"], path=f"{LOG}.7")
        wait_for_hits(hits + 4, 60)
    finally:
        stop_watcher(watcher)

    stop_watcher(start_watcher("300ms"))
    wait_for_hits(hits + 4, 0)
    os.chdir("..")


if len(sys.argv) > 1:
    try_load(old_logs=int(sys.argv[1]), lines_each=1, rate=int(sys.argv[2]))
else:
    for is_compressed in False, True:
        try_load(old_logs=365, lines_each=20, rate=1000, is_compressed=is_compressed)
        try_load(old_logs=1500, lines_each=1, rate=100, is_compressed=is_compressed)
