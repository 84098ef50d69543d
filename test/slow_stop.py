#!/usr/bin/env python3
"""Interrupts the built program, and holds it up while it removes its files, as a large run is."""
import glob
import os
import select
import signal
import subprocess
import time

NOTICE = "polycubes: stopping, and removing its files: a second Ctrl-C would leave them\n"


def pause(run):
    run.send_signal(signal.SIGSTOP)
    os.waitpid(run.pid, os.WUNTRACED)


def step(run):
    run.send_signal(signal.SIGCONT)
    time.sleep(0.001)
    pause(run)


def start_stopping(kind):
    """Returns a run that got this signal, and is paused partway through emptying its folder."""
    command = [os.environ["PROGRAM"], *"13 -j 2 -m 0 --spill . --list shapes.txt".split()]
    run = subprocess.Popen(command, stdout=subprocess.PIPE, stderr=subprocess.PIPE, text=True)
    assert run.stdout.readline() == "1 1\n"
    pause(run)
    [folder] = glob.glob("tmp-*~")
    extras = [f"{folder}/extra-{i}" for i in range(30_000)]
    for path in extras:
        os.mknod(path)

    run.send_signal(kind)
    while all(os.path.exists(path) for path in extras[::300]):
        step(run)
    return run


# A shell's background job ignores SIGINT. The program would inherit that.
signal.signal(signal.SIGINT, signal.default_int_handler)

# The runtime gives a cleanup five seconds, unless it's told otherwise.
run = start_stopping(signal.SIGTERM)
time.sleep(5.5)
run.send_signal(signal.SIGCONT)
_, message = run.communicate()
assert (run.returncode, message) == (-signal.SIGTERM, NOTICE + "polycubes: interrupted\n"), message
assert os.listdir(".") == []

# The notice comes while there are still files to leave, and a second Ctrl-C does leave them.
run = start_stopping(signal.SIGINT)
time.sleep(1.1)
while not select.select([run.stderr], [], [], 0)[0]:
    step(run)
assert run.stderr.readline() == NOTICE
run.send_signal(signal.SIGINT)
run.send_signal(signal.SIGCONT)
assert (run.wait(), run.stderr.read()) == (-signal.SIGINT, "")
assert glob.glob("tmp-*~/extra-*")
