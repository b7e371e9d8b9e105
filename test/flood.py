#!/usr/bin/env python3
"""A visitor makes up more addresses than the watcher may keep."""
import os
import time

from rig import (
    LOG, fresh_state, log_requests, made_up, printed_by, report, report_text, table, wait_for,
    wait_for_ending, watching,
)


def long_made_up(numbers):
    return (f"/{number:06}".ljust(4000, "a") for number in numbers)


with fresh_state("one-too-many"):
    with watching():
        log_requests(made_up(100_000))
        wait_for_ending("0 redirected, 100000 remaining, 50 shown")
        log_requests(["/y"])
        wait_for_ending("0 redirected, 50001 remaining, 50 shown", 50_000)
        assert [row[2] for row in report(100_000)] == [*made_up(50_000), "/y"]

        log_requests(["/x/050000", "/x/049999"] * 2)
        first_rows = [(3, "unknown", "/x/049999"), (2, "unknown", "/x/050000")]
        wait_for("the new hits", lambda: report(2) == first_rows)
        wait_for_ending("0 redirected, 50002 remaining, 50 shown", 50_000)
        before = report_text()
    with watching():
        pass
    assert report_text() == before

with fresh_state("real-pages", ["/old.html", "/zgone.html"]), watching():
    os.rename("site/old.html", "site/new.html")
    os.remove("site/zgone.html")
    time.sleep(1)
    log_requests(["/old.html", "/zgone.html", "/zz", "/zz", *made_up(250_000)])
    wait_for_ending("1 redirected, 50002 remaining, 50 shown", 200_000)
    assert table() == {"/old.html": "/new.html"}
    rows = report(100_000)
    assert rows[0] == (2, "unknown", "/zz") and (1, "deleted", "/zgone.html") in rows

with fresh_state("decided-addresses", ["/old.html"]), watching():
    long_address = "/" + "a" * 1200
    printed_by("dismiss", "/zz")
    printed_by("redirect", long_address, "/old.html")
    log_requests(["/zz", long_address, *made_up(250_000)])
    wait_for_ending("1 redirected, 1 dismissed, 100000 remaining, 50 shown", 150_000)
    assert table() == {long_address: "/old.html"}
    printed_by("undo", "/zz")
    assert report_text().endswith(
        "1 redirected, 50000 remaining, 50 shown\nRequests for forgotten addresses: 200001\n"
    )

with fresh_state("long-addresses"), watching() as watcher:
    log_requests(long_made_up(range(50_000)))
    wait_for_ending("0 redirected, 0 remaining", 50_000)
    assert report_text().count("\n") == 2
    assert sum(entry.stat().st_size for entry in os.scandir("state")) < 1_000_000
    assert watcher.peak_megabytes() < 50

with fresh_state("rotated-meanwhile"):
    for number in range(100):
        log_requests(long_made_up(range(number * 250, (number + 1) * 250)), path=f"{LOG}.{number}")
    with watching() as watcher:
        wait_for_ending("0 redirected, 0 remaining", 25_000)
        assert watcher.peak_megabytes() < 50
