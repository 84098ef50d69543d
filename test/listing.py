#!/usr/bin/env python3
"""Checks the built program's lists, and stops it or damages its draft while it writes one."""
import glob
import itertools
import os
import pathlib
import resource
import signal
import subprocess
import time

LIST = pathlib.Path("shapes.txt")
OLDER = "an older list\n"
DAMAGED = "polycubes: shapes.txt: the list wasn't saved, because its draft was damaged\n"


def start(arguments, **options):
    command = [os.environ["PROGRAM"], *arguments.split(), "--spill", ".", "--list", LIST]
    return subprocess.Popen(
        command, stdout=subprocess.PIPE, stderr=subprocess.PIPE, text=True, **options)


def listed(arguments, count):
    """Returns a run's lines, sorted, which have to be as many as its last count and all differ."""
    run = start(arguments)
    counts, message = run.communicate()
    assert (run.returncode, message, int(counts.split()[-1])) == (0, "", count)
    lines = sorted(LIST.read_text().splitlines(keepends=True))
    assert len(lines) == len(set(lines)) == count
    return lines


def least_line(line, mirror):
    cubes = [[int(number) for number in cube.split(",")] for cube in line.split()]
    copies = []
    for axes in itertools.permutations(range(3)):
        swaps = sum(a > b for a, b in itertools.combinations(axes, 2))
        for signs in itertools.product([1, -1], repeat=3):
            if mirror or (swaps + signs.count(-1)) % 2 == 0:
                columns = [[sign * cube[axis] for cube in cubes] for axis, sign in zip(axes, signs)]
                copies.append(sorted(zip(*([n - min(each) for n in each] for each in columns))))
    return " ".join(f"{x},{y},{z}" for x, y, z in min(copies)) + "\n"


def start_writing(cubes=12):
    """Returns a run that has written a little of its list, which is 1.3 GB for twelve cubes."""
    run = start(f"{cubes} --threads 2")
    while not any(os.path.getsize(draft) for draft in glob.glob("polycubes-*.partial")):
        assert run.poll() is None
        time.sleep(0.001)
    return run


def finish_early(run, cubes):
    """Checks that the last count is missing, and that only the older list is left."""
    counts, message = run.communicate()
    assert len(counts.splitlines()) == cubes - 1, counts
    assert os.listdir(".") == [LIST.name] and LIST.read_text() == OLDER
    return run.returncode, message


for choice, count in [("9", 48311), ("9 --mirror", 25413), ("18 --box 3x3x3", 145803)]:
    lines = listed(choice, count)
    assert listed(f"{choice} --threads 7 --memory 256K --table 2K", count) == lines
    assert listed(f"{choice} --no-spill", count) == lines
    for line in lines[::count // 500]:
        assert line == least_line(line, "--mirror" in choice), line

# A shell's background job ignores SIGINT, and nohup SIGHUP. The program would inherit that.
signal.signal(signal.SIGINT, signal.default_int_handler)
signal.signal(signal.SIGHUP, signal.SIG_DFL)

LIST.write_text(OLDER)
for kind in [signal.SIGINT, signal.SIGTERM, signal.SIGHUP]:
    run = start_writing()
    run.send_signal(kind)
    assert finish_early(run, 12) == (-kind, "polycubes: interrupted\n")

run = start("9", preexec_fn=lambda: resource.setrlimit(resource.RLIMIT_FSIZE, (100_000, 100_000)))
assert finish_early(run, 9) == (1, "polycubes: shapes.txt: it's too large\n")

for cubes, damage in [
    (12, lambda draft: draft.truncate(0)),
    (12, lambda draft: draft.truncate(os.path.getsize(draft.name) + 1_000_000)),
    (11, lambda draft: draft.write(b"oops")),
]:
    run = start_writing(cubes)
    run.send_signal(signal.SIGSTOP)
    os.waitpid(run.pid, os.WUNTRACED)
    with open(*glob.glob("polycubes-*.partial"), "r+b") as draft:
        damage(draft)
    run.send_signal(signal.SIGCONT)
    assert finish_early(run, cubes) == (1, DAMAGED)

# A killed run leaves its draft and its spill folder, and the next run leaves them too.
run = start_writing()
run.kill()
run.communicate()
left = sorted(os.listdir("."))
assert left == [*glob.glob("polycubes-*.partial"), LIST.name, *glob.glob("tmp-*~")], left
assert len(left) == 3 and LIST.read_text() == OLDER
listed("4", 8)
assert sorted(os.listdir(".")) == left
