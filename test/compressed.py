#!/usr/bin/env python3
"""Compressed logs that are huge, or that gzip is still writing."""
import gzip
import os
import subprocess
import time

from rig import (
    LOG, Stopwatch, fresh_state, log_line, log_requests, made_up, printed_by, read, report,
    wait_for_ending, wait_for_hits, watching,
)

COMPRESSED = f"{LOG}.2.gz"


def write_day_old(packed, path=COMPRESSED):
    with open(path, "wb") as file:
        file.write(packed)
    os.utime(path, (time.time() - 86400,) * 2)


def busy_day(lines):
    """Lines of about 100 bytes, of which every hundredth is a failed request for /x."""
    failed, served = log_line("", "/x"), log_line("", "/index.html", 200)
    return "".join(
        f"client-{number:012}{served if number % 100 else failed}" for number in range(lines)
    ).encode()


with fresh_state("flood"):
    lines = (log_line("10.0.0.1", address) for address in made_up(250_000))
    write_day_old(gzip.compress("".join(lines).encode(), 1))
    with watching():
        wait_for_ending("0 redirected, 100000 remaining, 50 shown", 150_000)

with fresh_state("long"):
    write_day_old(gzip.compress(busy_day(2_000_000), 1))
    stopwatch = Stopwatch()
    with watching() as watcher:
        wait_for_hits(20_000, "/x", 10)
        assert stopwatch.seconds() < 10 and watcher.peak_megabytes() < 100

with fresh_state("endless-line"):
    write_day_old(gzip.compress(b"a" * 20_000_000) * 1000)
    with watching() as watcher:
        time.sleep(1)
        stopwatch = Stopwatch()
        log_requests(["/c"])
        printed_by("dismiss", "/z")
        wait_for_hits(1, "/c", 5)
        assert stopwatch.seconds() < 5 and watcher.peak_megabytes() < 100
        watcher.stop(seconds=5)

with fresh_state("killed-while-gzip-runs"):
    with open(f"{LOG}.2", "wb") as file:
        file.write(busy_day(500_000))
    compressing = subprocess.Popen(["gzip", f"{LOG}.2"])
    for _ in range(3):
        with watching() as watcher:
            watcher.kill()
    assert compressing.wait() == 0
    with watching():
        wait_for_hits(5000, "/x", 10)
        time.sleep(1)
    assert report() == [(5000, "unknown", "/x")] and "can't" not in read("watcher.log")
