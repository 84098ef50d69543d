#!/usr/bin/env python3
"""Interrupts the built program, and damages its real spill files while it runs."""
import os
import signal
import subprocess
import time

PUBLISHED = [1, 1, 2, 8, 29, 166, 1023, 6922, 48311, 346543, 2522522, 18598427]
LINES = [f"{i + 1} {count}\n" for i, count in enumerate(PUBLISHED)]


def start(*options):
    """Returns a run that has printed the count for nine cubes, and has a long way to go."""
    command = [os.environ["PROGRAM"], "13", "--threads", "2", "--spill", ".", *options]
    run = subprocess.Popen(command, stdout=subprocess.PIPE, stderr=subprocess.PIPE, text=True)
    for line in LINES[:9]:
        assert run.stdout.readline() == line
    return run


def finish(run):
    """Checks that the run ends early and tidily. Returns its exit code and its message."""
    rest, message = run.stdout.readlines(), run.stderr.read()
    code = run.wait()
    assert rest == LINES[9:9 + len(rest)], rest
    assert os.listdir(".") == [], os.listdir(".")
    return code, message


def last_file(run):
    """Pauses the run partway through a pass, and returns the file that the pass will read last."""
    while True:
        run.send_signal(signal.SIGSTOP)
        os.waitpid(run.pid, os.WUNTRACED)
        [folder] = os.listdir(".")
        names = [name for name in os.listdir(folder) if "-8-" in name]
        cubes = min((name.split("-")[0] for name in names), default="")
        unread = [name for name in names if name.startswith(f"{cubes}-")]
        if 32 < len(unread) < 256 and f"{cubes}-8-ff.keys" in unread:
            return f"{folder}/{cubes}-8-ff.keys"
        run.send_signal(signal.SIGCONT)
        time.sleep(0.01)


def truncate(path):
    os.truncate(path, os.path.getsize(path) - 8)


def flip_a_bit(path):
    with open(path, "r+b") as file:
        file.seek(100)
        byte = file.read(1)[0]
        file.seek(100)
        file.write(bytes([byte ^ 4]))


# A shell's background job ignores SIGINT, and nohup SIGHUP. The program would inherit that.
signal.signal(signal.SIGINT, signal.default_int_handler)
signal.signal(signal.SIGHUP, signal.SIG_DFL)

for kind in [signal.SIGINT, signal.SIGTERM, signal.SIGHUP]:
    for budget in ["0", "1G"]:
        run = start("--memory", budget)
        run.send_signal(kind)
        assert finish(run) == (-kind, "polycubes: interrupted\n")

for damage, words in [(truncate, "is truncated"), (flip_a_bit, "has a damaged block")]:
    run = start("--memory", "0")
    path = last_file(run)
    damage(path)
    run.send_signal(signal.SIGCONT)
    code, message = finish(run)
    assert code == 1 and f"{os.path.basename(path)} {words}" in message, (code, message)
