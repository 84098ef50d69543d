#!/usr/bin/env python3
"""Interrupts the built program, and holds it up while it removes its files, as a large run is."""
import glob
import os
import signal
import subprocess
import time


def pause(run):
    run.send_signal(signal.SIGSTOP)
    os.waitpid(run.pid, os.WUNTRACED)


def start_stopping(kind):
    """Returns a run that got this signal, and is paused partway through emptying its folder."""
    command = [os.environ["PROGRAM"], *"13 -j 2 -m 0 --spill . --list shapes.txt".split()]
    run = subprocess.Popen(command, stdout=subprocess.PIPE, stderr=subprocess.PIPE, text=True)
    assert run.stdout.readline() == "1 1\n"
    pause(run)
    [folder] = glob.glob("tmp-*~")
    extras = [f"{folder}/extra-{i}" for i in range(30_000)]
    for path in extras:
        os.mknod(path)

    run.send_signal(kind)
    while all(os.path.exists(path) for path in extras[::300]):
        run.send_signal(signal.SIGCONT)
        time.sleep(0.001)
        pause(run)
    return run


# The runtime gives a cleanup five seconds, unless it's told otherwise.
run = start_stopping(signal.SIGTERM)
time.sleep(5.5)
run.send_signal(signal.SIGCONT)
_, message = run.communicate()
assert (run.returncode, message) == (-signal.SIGTERM, "polycubes: interrupted\n"), message
assert os.listdir(".") == []
