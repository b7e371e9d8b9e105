#!/usr/bin/env python3
"""Several editors reorganize and save pages at once, while the server logs and its log rotates.

Names are used again as soon as they're free. Each page holds its first address, so the table can
be checked against what a reader would get.
"""
import os
import random
import time
from concurrent.futures import ThreadPoolExecutor
from itertools import count

from rig import (
    LOG, fresh_state, log_line, log_requests, read, table, wait_for, wait_for_hits, watching, write,
)

EDITORS, PAGES, STEPS, ROTATIONS, LINES = 4, 12, 400, 10, 200


def first_address(editor, page):
    return f"/e{editor}/f{page % 3}/p{page}.html"


def save(path, style):
    text = read(path)
    if style == "rename over":
        write(path + "-new", text)
        os.rename(path + "-new", path)
    elif style == "remove first":
        os.remove(path)
        write(path, text)
    else:
        os.rename(path, path + style)
        write(path, text)
        os.remove(path + style)


def free_name(pattern):
    """Returns the first address of this pattern that has nothing at it."""
    return next(filter(lambda name: not os.path.exists("site" + name), map(pattern.format, count())))


def edit(editor):
    """Returns where each of this editor's pages ended up, by its first address."""
    rng = random.Random(editor)
    homes = {first_address(editor, page): first_address(editor, page) for page in range(PAGES)}
    for _ in range(STEPS):
        page, other = rng.sample(sorted(homes), 2)
        action = rng.choice(["save", "move page", "move folder"])
        if action == "save":
            save("site" + homes[page], rng.choice(["rename over", "remove first", "~", "-aside"]))
        elif action == "move page":
            target = free_name(os.path.dirname(homes[other]) + "/n{}.html")
            os.rename("site" + homes[page], "site" + target)
            homes[page] = target
        else:
            source, parent = os.path.dirname(homes[page]) + "/", os.path.dirname(homes[other]) + "/"
            target = free_name((f"/e{editor}/" if parent.startswith(source) else parent) + "g{}/")
            os.rename("site" + source, "site" + target)
            homes = {first: home.replace(source, target) for first, home in homes.items()}
        time.sleep(rng.choice([0, 0, 0.001, 0.03]))
    return homes


def serve():
    for generation in range(ROTATIONS):
        with open(LOG, "a", buffering=1) as log:
            for line in range(LINES):
                if line == LINES // 2:
                    os.rename(LOG, f"{LOG}.{generation}")
                log.write(log_line(f"10.0.{generation}.{line}", "/never-there"))
                time.sleep(0.001)


firsts = [first_address(editor, page) for editor in range(EDITORS) for page in range(PAGES)]
with fresh_state("busy", firsts):
    log_requests(firsts)
    with watching("50ms"):
        with ThreadPoolExecutor(EDITORS + 1) as pool:
            server = pool.submit(serve)
            expected = {}
            for homes in pool.map(edit, range(EDITORS)):
                expected.update(homes)
            server.result()

        assert all(read("site" + home) == first for first, home in expected.items())
        wait_for("every redirect", lambda: table() == expected, 20)
        wait_for_hits(ROTATIONS * LINES, "/never-there", 20)
