#!/usr/bin/env python3
"""Runs the built program under low limits on open files."""
import os
import resource
import subprocess

PUBLISHED = [1, 1, 2, 8, 29, 166, 1023, 6922, 48311, 346543, 2522522, 18598427]


def lines(cubes):
    return "".join(f"{i + 1} {count}\n" for i, count in enumerate(PUBLISHED[:cubes]))


def start(arguments, limit):
    return subprocess.Popen(
        [os.environ["PROGRAM"], *arguments.split(), "--spill", "."],
        preexec_fn=lambda: resource.setrlimit(resource.RLIMIT_NOFILE, (limit, limit)),
        stdout=subprocess.PIPE, stderr=subprocess.PIPE, text=True)


def outcome(run):
    counts, message = run.communicate()
    return run.returncode, counts, message


for arguments, limit in [("12 -j 256 -m 0", 256), ("12 -j 4 -m 0", 32)]:
    result = outcome(start(arguments, limit))
    assert result == (0, lines(12), "") and os.listdir(".") == [], (result, os.listdir("."))
