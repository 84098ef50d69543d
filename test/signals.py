#!/usr/bin/env python3
"""Interrupts and kills the built program, and checks what it says and what it leaves."""
import glob
import os
import select
import signal
import time

from harness import (
    LIST, OLDER, counting_ends_early, drafts, listed, listing_ends_early, outcome, pause, resume,
    run_checks, start, start_counting, start_listing, untouched_folder, wait_for_counts,
)

SIGNALS = [signal.SIGINT, signal.SIGTERM, signal.SIGHUP]
INTERRUPTED = "polycubes: interrupted\n"
NOTICE = "polycubes: stopping, and removing its files: a second Ctrl-C would leave them\n"


def step(run):
    resume(run)
    time.sleep(0.001)
    pause(run)


def start_stopping(kind):
    """Returns a run that got this signal, and is paused partway through emptying its folder."""
    run = start(f"13 -j 2 -m 0 --spill . --list {LIST}")
    wait_for_counts(run, 1)
    pause(run)
    [folder] = glob.glob("tmp-*~")
    extras = [f"{folder}/extra-{i}" for i in range(30_000)]
    for path in extras:
        os.mknod(path)

    run.send_signal(kind)
    while all(os.path.exists(path) for path in extras[::300]):
        step(run)
    return run


def check_a_signal_leaves_no_spill_folder():
    for kind in SIGNALS:
        for budget in ["0", "1G"]:
            run = start_counting(f"--memory {budget}")
            run.send_signal(kind)
            assert counting_ends_early(run) == (-kind, INTERRUPTED)


def check_a_signal_leaves_the_older_list_and_no_draft():
    for kind in SIGNALS:
        run = start_listing()
        run.send_signal(kind)
        assert listing_ends_early(run) == (-kind, INTERRUPTED)


def check_a_run_with_no_spill_has_nothing_to_leave():
    with untouched_folder():
        for kind, message in [(signal.SIGTERM, INTERRUPTED), (signal.SIGKILL, "")]:
            run = start("13 --no-spill --threads 2", temporary=".")
            wait_for_counts(run, 9)
            run.send_signal(kind)
            code, _, said = outcome(run)
            assert (code, said) == (-kind, message)


def check_a_killed_run_leaves_its_files_and_the_next_run_leaves_them_too():
    run = start_listing()
    run.kill()
    outcome(run)
    left = sorted(os.listdir("."))
    assert left == [*drafts(), LIST.name, *glob.glob("tmp-*~")], left
    assert len(left) == 3 and LIST.read_text() == OLDER
    listed("4", 8)
    assert sorted(os.listdir(".")) == left


def check_a_slow_stop_says_so_and_leaves_nothing():
    # The runtime gives a cleanup five seconds, unless it's told otherwise.
    run = start_stopping(signal.SIGTERM)
    time.sleep(5.5)
    resume(run)
    code, _, message = outcome(run)
    assert (code, message) == (-signal.SIGTERM, NOTICE + INTERRUPTED), message
    assert os.listdir(".") == []


def check_the_notice_comes_while_a_second_ctrl_c_would_leave_files():
    run = start_stopping(signal.SIGINT)
    time.sleep(1.1)
    while not select.select([run.stderr], [], [], 0)[0]:
        step(run)
    assert run.stderr.readline() == NOTICE
    run.send_signal(signal.SIGINT)
    resume(run)
    code, _, message = outcome(run)
    assert (code, message) == (-signal.SIGINT, "")
    assert glob.glob("tmp-*~/extra-*")


run_checks(globals())
