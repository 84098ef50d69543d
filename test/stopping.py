#!/usr/bin/env python3
"""Interrupts the built program, and damages its real spill files while it runs."""
import os
import signal
import subprocess

PUBLISHED = [1, 1, 2, 8, 29, 166, 1023, 6922, 48311, 346543, 2522522, 18598427]
LINES = [f"{i + 1} {count}\n" for i, count in enumerate(PUBLISHED)]


def start(*options):
    """Returns a run that has printed the count for nine cubes, and has a long way to go."""
    command = [os.environ["PROGRAM"], "13", "--threads", "2", "--spill", ".", *options]
    run = subprocess.Popen(command, stdout=subprocess.PIPE, stderr=subprocess.PIPE, text=True)
    for line in LINES[:9]:
        assert run.stdout.readline() == line
    return run


def finish(run):
    """Checks that the run ends early and tidily. Returns its exit code and its message."""
    rest, message = run.stdout.readlines(), run.stderr.read()
    code = run.wait()
    assert rest == LINES[9:9 + len(rest)], rest
    assert os.listdir(".") == [], os.listdir(".")
    return code, message


def last_file(run):
    """Pauses the run, and returns the spill file that its current pass will read last."""
    run.send_signal(signal.SIGSTOP)
    os.waitpid(run.pid, os.WUNTRACED)
    return min(f"{folder}/{name}" for folder in os.listdir(".") for name in os.listdir(folder)
               if name.endswith("-8-ff.keys"))


def truncate(path):
    os.truncate(path, os.path.getsize(path) - 8)


def flip_a_bit(path):
    with open(path, "r+b") as file:
        file.seek(100)
        byte = file.read(1)[0]
        file.seek(100)
        file.write(bytes([byte ^ 4]))


for kind in [signal.SIGINT, signal.SIGTERM]:
    for budget in ["0", "1G"]:
        run = start("--memory", budget)
        run.send_signal(kind)
        assert finish(run) == (-kind, "polycubes: interrupted\n")

for damage, words in [(truncate, "is truncated"), (flip_a_bit, "has a damaged block")]:
    run = start("--memory", "0")
    path = last_file(run)
    damage(path)
    run.send_signal(signal.SIGCONT)
    code, message = finish(run)
    assert code == 1 and f"{os.path.basename(path)} {words}" in message, (code, message)
