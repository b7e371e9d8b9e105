#!/usr/bin/env python3
"""Two pages, or their folders, are swapped and at once saved. The fake kernel has no exchange."""
import ctypes
import os

from rig import fresh_state, log_requests, table, wait_for, watching, write

AT_FDCWD, RENAME_EXCHANGE = -100, 2


def exchange(one, other):
    assert ctypes.CDLL(None).renameat2(AT_FDCWD, one.encode(), AT_FDCWD, other.encode(), RENAME_EXCHANGE) == 0


def set_aside(one, other):
    os.rename(one, one + ".tmp")
    os.rename(other, one)
    os.rename(one + ".tmp", other)


def save(path):
    write(path + "-new", "edited")
    os.rename(path + "-new", path)


def check(swap, ending, saved):
    name = f"{swap.__name__} a{ending} and b{ending}, and save {saved}".replace("/", " ")
    with fresh_state(name, ["/olda/page", "/oldb/page"]), watching():
        for folder in "ab":
            os.rename(f"site/old{folder}", f"site/{folder}")
        log_requests(["/olda/page", "/oldb/page"])
        wait_for("the moves", lambda: len(table()) == 2)

        swap(f"site/a{ending}", f"site/b{ending}")
        for folder in saved:
            save(f"site/{folder}/page")
        wait_for(name, lambda: table() == {"/olda/page": "/b/page", "/oldb/page": "/a/page"}, 10)


for swap in [exchange, set_aside]:
    for ending in ["/page", ""]:
        for saved in ["b", "ab"]:
            check(swap, ending, saved)
