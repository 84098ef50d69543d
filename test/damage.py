#!/usr/bin/env python3
"""Damages the built program's real spill files and drafts while it runs."""
import os
import time

from harness import (
    counting_ends_early, drafts, listing_ends_early, pause, resume, run_checks, start_counting,
    start_listing,
)

DAMAGED = "polycubes: shapes.txt: the list wasn't saved, because its draft was damaged\n"


def last_file(run):
    """Pauses the run partway through a pass, and returns the file that the pass will read last."""
    while True:
        pause(run)
        [folder] = os.listdir(".")
        names = [name for name in os.listdir(folder) if "-8-" in name]
        cubes = min((name.split("-")[0] for name in names), default="")
        unread = [name for name in names if name.startswith(f"{cubes}-")]
        if 32 < len(unread) < 256 and f"{cubes}-8-ff.keys" in unread:
            return f"{folder}/{cubes}-8-ff.keys"
        resume(run)
        time.sleep(0.01)


def truncate(path):
    os.truncate(path, os.path.getsize(path) - 8)


def flip_a_bit(path):
    with open(path, "r+b") as file:
        file.seek(100)
        byte = file.read(1)[0]
        file.seek(100)
        file.write(bytes([byte ^ 4]))


def check_a_damaged_spill_file_stops_the_run():
    for damage, words in [(truncate, "is truncated"), (flip_a_bit, "has a damaged block")]:
        run = start_counting("--memory 0")
        path = last_file(run)
        damage(path)
        resume(run)
        code, message = counting_ends_early(run)
        assert code == 1 and f"{os.path.basename(path)} {words}" in message, (code, message)


def check_a_damaged_draft_stops_the_run_and_leaves_the_older_list():
    for cubes, damage in [
        (12, lambda draft: draft.truncate(0)),
        (12, lambda draft: draft.truncate(os.path.getsize(draft.name) + 1_000_000)),
        (11, lambda draft: draft.write(b"oops")),
    ]:
        run = start_listing(cubes)
        pause(run)
        [path] = drafts()
        with open(path, "r+b") as draft:
            damage(draft)
        resume(run)
        assert listing_ends_early(run, cubes) == (1, DAMAGED)


run_checks(globals())
