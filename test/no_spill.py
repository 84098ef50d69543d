#!/usr/bin/env python3
"""Runs the built program with --no-spill, and checks that it leaves the folders alone."""
from harness import PUBLISHED, lines, outcome, run_checks, start, untouched_folder

MIRRORED = [1, 1, 2, 7, 23, 112, 607, 3811, 25413, 178083, 1279537]
OVER_BUDGET = "polycubes: the waiting keys don't fit in --memory: raise it, or leave out --no-spill\n"


def check_only_a_run_that_may_spill_needs_the_temporary_folder():
    with untouched_folder():
        run = start("5", temporary="missing")
        assert outcome(run) == (1, "", "polycubes: missing: no such file or folder\n")
        run = start("10 --no-spill", temporary="missing")
        assert outcome(run) == (0, lines(PUBLISHED[:10]), "")


def check_the_counts_are_the_published_ones():
    with untouched_folder():
        run = start("--no-spill 11 --mirror -j 3", temporary=".")
        assert outcome(run) == (0, lines(MIRRORED), "")

        # This is the largest size that the default budget holds.
        run = start("13 --no-spill --spill .", temporary=".")
        assert outcome(run) == (0, lines(PUBLISHED[:13]), "")


def check_keys_that_outgrow_the_budget_stop_the_run():
    # The keys for eleven cubes fit, but their children don't, so the pass that counts them fails.
    with untouched_folder():
        for threads in [1, 7]:
            run = start(f"12 --no-spill --memory 32M --threads {threads} --spill .", temporary=".")
            assert outcome(run) == (1, lines(PUBLISHED[:10]), OVER_BUDGET)


run_checks(globals())
