#!/usr/bin/env python3
"""Runs the built program under low limits on open files."""
import os
import resource

from harness import PUBLISHED, lines, outcome, run_checks, start, wait_for_counts

RUNTIME_WARNING = (
    "The system's limit on open files has been reached. Raise ulimit -n. (said once an hour)\n")


def start_limited(arguments, limit, inherited=()):
    limits = {resource.RLIMIT_NOFILE: limit}
    return start(f"{arguments} --spill .", limits=limits, inherited=inherited)


def finishes(cubes, options, limit, inherited=()):
    """Checks that the run either does the whole job, or says why it can't and leaves nothing."""
    code, counts, message = result = outcome(start_limited(f"{cubes} {options}", limit, inherited))
    case = (options, limit, result, os.listdir("."))
    if code == 0:
        # One thread may scrape by without a descriptor that the runtime asked for, and warns of.
        assert counts == lines(PUBLISHED[:cubes]), case
        assert message == "" or (limit < 16 and message == RUNTIME_WARNING), case
        if "--list" in options:
            assert open("list").read().count("\n") == PUBLISHED[cubes - 1], case
            os.remove("list")
    else:
        assert code == 1 and lines(PUBLISHED[:cubes - 1]).startswith(counts), case
        assert "too many files are open" in message, case
    assert os.listdir(".") == [], case
    return code == 0


def check_many_threads_finish_a_long_run():
    assert finishes(12, "-j 256 -m 0", 256)
    assert finishes(12, "-j 4 -m 0", 32)
    assert finishes(10, "-j 256 -m 0", 2048)


def check_many_threads_finish_under_every_limit_that_one_does():
    # Below six, the runtime may not start. A small table has threads read and write files at once.
    for keys in ["-m 1G", "-m 0 --table 16", "--no-spill"]:
        for options in [keys, f"{keys} --list list"]:
            for limit in [*range(6, 26), 32, 64, 100]:
                on_one = finishes(6, f"{options} -j 1", limit)
                assert on_one or limit < 16, (options, limit)
                for threads in [2, 256]:
                    on_many = finishes(6, f"{options} -j {threads}", limit)
                    assert on_many or not on_one, (options, limit, threads)


def check_inherited_files_count_towards_the_limit():
    inherited = [os.open(os.devnull, os.O_RDONLY) for _ in range(200)]
    assert finishes(10, "-j 256 -m 0 --table 4K --list list", 256, inherited)


def check_an_ample_limit_gives_every_thread():
    # Besides those that count, the runtime has up to two threads, and the main one may be spare.
    for options, limit, threads in [("", 2048, 256), ("--no-spill", 1024, 256), ("", 64, 7)]:
        run = start_limited(f"13 -j {threads} {options}", limit)
        wait_for_counts(run, 8)
        assert threads < len(os.listdir(f"/proc/{run.pid}/task")) <= threads + 3
        run.terminate()
        outcome(run)


run_checks(globals())
