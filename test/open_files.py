#!/usr/bin/env python3
"""Runs the built program under low limits on open files."""
import os
import resource
import subprocess

PUBLISHED = [1, 1, 2, 8, 29, 166, 1023, 6922, 48311, 346543, 2522522, 18598427]
RUNTIME_WARNING = (
    "The system's limit on open files has been reached. Raise ulimit -n. (said once an hour)\n")


def lines(cubes):
    return "".join(f"{i + 1} {count}\n" for i, count in enumerate(PUBLISHED[:cubes]))


def start(arguments, limit, inherited=()):
    return subprocess.Popen(
        [os.environ["PROGRAM"], *arguments.split(), "--spill", "."], pass_fds=inherited,
        preexec_fn=lambda: resource.setrlimit(resource.RLIMIT_NOFILE, (limit, limit)),
        stdout=subprocess.PIPE, stderr=subprocess.PIPE, text=True)


def outcome(run):
    counts, message = run.communicate()
    return run.returncode, counts, message


for arguments, limit in [("12 -j 256 -m 0", 256), ("12 -j 4 -m 0", 32)]:
    result = outcome(start(arguments, limit))
    assert result == (0, lines(12), "") and os.listdir(".") == [], (result, os.listdir("."))


def finishes(cubes, options, limit, inherited=()):
    """Checks that the run either does the whole job, or says why it can't and leaves nothing."""
    code, counts, message = result = outcome(start(f"{cubes} {options}", limit, inherited))
    case = (options, limit, result, os.listdir("."))
    if code == 0:
        # One thread may scrape by without a descriptor that the runtime asked for, and warns of.
        assert counts == lines(cubes), case
        assert message == "" or (limit < 16 and message == RUNTIME_WARNING), case
        if "--list" in options:
            assert open("list").read().count("\n") == PUBLISHED[cubes - 1], case
            os.remove("list")
    else:
        assert code == 1 and lines(cubes - 1).startswith(counts), case
        assert "too many files are open" in message, case
    assert os.listdir(".") == [], case
    return code == 0


# Below six, the runtime may not start. The small table has threads read and write files at once.
for keys in ["-m 1G", "-m 0 --table 16", "--no-spill"]:
    for options in [keys, f"{keys} --list list"]:
        for limit in [*range(6, 26), 32, 64, 100]:
            on_one = finishes(6, f"{options} -j 1", limit)
            assert on_one or limit < 16, (options, limit)
            for threads in [2, 256]:
                on_many = finishes(6, f"{options} -j {threads}", limit)
                assert on_many or not on_one, (options, limit, threads)

assert finishes(10, "-j 256 -m 0", 2048)

# Files that the run inherits count towards its limit.
inherited = [os.open(os.devnull, os.O_RDONLY) for _ in range(200)]
assert finishes(10, "-j 256 -m 0 --table 4K --list list", 256, inherited)

# Besides those that count, the runtime has up to two threads, and the main one may be spare.
for options, limit, threads in [("", 2048, 256), ("--no-spill", 1024, 256), ("", 64, 7)]:
    run = start(f"13 -j {threads} {options}", limit)
    assert "".join(run.stdout.readline() for _ in range(8)) == lines(8)
    assert threads < len(os.listdir(f"/proc/{run.pid}/task")) <= threads + 3
    run.terminate()
    run.communicate()
