#!/usr/bin/env python3
"""Compressed logs that are huge, or that gzip is still writing."""
import gzip
import os
import subprocess
import time

from rig import (
    LOG, decide, fresh_state, log_line, log_requests, made_up, peak_megabytes, read, report,
    start_watcher, wait_for, wait_for_ending, watching,
)

COMPRESSED = f"{LOG}.2.gz"


def write_day_old(packed, path=COMPRESSED):
    with open(path, "wb") as file:
        file.write(packed)
    os.utime(path, (time.time() - 86400,) * 2)


def busy_day(lines):
    """Lines of about 100 bytes, of which every hundredth is a failed request for /x."""
    failed, served = log_line("", "/x"), log_line("", "/index.html", 200)
    return "".join(
        f"client-{number:012}{served if number % 100 else failed}" for number in range(lines)
    ).encode()


def wait_for_hits(hits, seconds):
    wait_for(f"{hits} hits", lambda: report() == [(hits, "unknown", "/x")], seconds)


with fresh_state("flood"):
    lines = (log_line("10.0.0.1", address) for address in made_up(250_000))
    write_day_old(gzip.compress("".join(lines).encode(), 1))
    with watching():
        wait_for_ending("0 redirected, 100000 remaining, 50 shown", 150_000)

with fresh_state("long"):
    write_day_old(gzip.compress(busy_day(2_000_000), 1))
    started = time.monotonic()
    with watching() as watcher:
        wait_for_hits(20_000, 10)
        assert time.monotonic() - started < 10 and peak_megabytes(watcher) < 100

with fresh_state("endless-line"):
    write_day_old(gzip.compress(b"a" * 20_000_000) * 1000)
    with watching() as watcher:
        time.sleep(1)
        started = time.monotonic()
        log_requests(["/c"])
        decide("dismiss", "/z")
        wait_for("the hit", lambda: report() == [(1, "unknown", "/c")], 5)
        assert time.monotonic() - started < 5 and peak_megabytes(watcher) < 100
        watcher.terminate()
        assert watcher.wait(5) == 0

with fresh_state("killed-while-gzip-runs"):
    with open(f"{LOG}.2", "wb") as file:
        file.write(busy_day(500_000))
    compressing = subprocess.Popen(["gzip", f"{LOG}.2"])
    for _ in range(3):
        watcher = start_watcher("300ms")
        watcher.kill()
        watcher.wait()
    assert compressing.wait() == 0
    with watching():
        wait_for_hits(5000, 10)
        time.sleep(1)
    assert report() == [(5000, "unknown", "/x")] and "can't" not in read("watcher.log")
