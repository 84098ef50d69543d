#!/usr/bin/env python3
"""Runs the built program with --no-spill, and checks that it leaves the folders alone."""
import os
import signal
import subprocess

PUBLISHED = [1, 1, 2, 8, 29, 166, 1023, 6922, 48311, 346543, 2522522, 18598427, 138462649]
MIRRORED = [1, 1, 2, 7, 23, 112, 607, 3811, 25413, 178083, 1279537]
OVER_BUDGET = "polycubes: the waiting keys don't fit in --memory: raise it, or leave out --no-spill\n"


def lines(counts):
    return "".join(f"{i + 1} {count}\n" for i, count in enumerate(counts))


def start(arguments, temporary="."):
    return subprocess.Popen(
        [os.environ["PROGRAM"], *arguments.split()], env={**os.environ, "TMPDIR": temporary},
        stdout=subprocess.PIPE, stderr=subprocess.PIPE, text=True)


def outcome(run):
    counts, message = run.communicate()
    return run.returncode, counts, message


# Making anything in this folder would change its time, even if it was removed again.
os.utime(".", ns=(0, 0))

assert outcome(start("5", "missing")) == (1, "", "polycubes: missing: no such file or folder\n")
assert outcome(start("10 --no-spill", "missing")) == (0, lines(PUBLISHED[:10]), "")
assert outcome(start("--no-spill 11 --mirror -j 3")) == (0, lines(MIRRORED), "")

# This is the largest size that the default budget holds.
assert outcome(start("13 --no-spill --spill .")) == (0, lines(PUBLISHED), "")

# The keys for eleven cubes fit, but their children don't, so the pass that counts them fails.
for threads in [1, 7]:
    run = start(f"12 --no-spill --memory 32M --threads {threads} --spill .")
    assert outcome(run) == (1, lines(PUBLISHED[:10]), OVER_BUDGET)

for kind, message in [(signal.SIGTERM, "polycubes: interrupted\n"), (signal.SIGKILL, "")]:
    run = start("13 --no-spill --threads 2")
    assert "".join(run.stdout.readline() for _ in range(9)) == lines(PUBLISHED[:9])
    run.send_signal(kind)
    code, _, said = outcome(run)
    assert (code, said) == (-kind, message)

assert os.listdir(".") == [] and os.stat(".").st_mtime_ns == 0
