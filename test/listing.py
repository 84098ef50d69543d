#!/usr/bin/env python3
"""Checks the built program's lists."""
import itertools
import os
import resource

from harness import LIST, OLDER, listed, listing_ends_early, run_checks, start


def least_line(line, mirror):
    cubes = [[int(number) for number in cube.split(",")] for cube in line.split()]
    copies = []
    for axes in itertools.permutations(range(3)):
        swaps = sum(a > b for a, b in itertools.combinations(axes, 2))
        for signs in itertools.product([1, -1], repeat=3):
            if mirror or (swaps + signs.count(-1)) % 2 == 0:
                columns = [[sign * cube[axis] for cube in cubes] for axis, sign in zip(axes, signs)]
                copies.append(sorted(zip(*([n - min(each) for n in each] for each in columns))))
    return " ".join(f"{x},{y},{z}" for x, y, z in min(copies)) + "\n"


def check_a_list_is_right_whatever_the_threads_the_budget_and_the_table():
    for choice, count in [("9", 48311), ("9 --mirror", 25413), ("18 --box 3x3x3", 145803)]:
        shapes = listed(choice, count)
        assert listed(f"{choice} --threads 7 --memory 256K --table 2K", count) == shapes
        assert listed(f"{choice} --no-spill", count) == shapes
        for line in shapes[::count // 500]:
            assert line == least_line(line, "--mirror" in choice), line


def check_a_list_that_outgrows_the_limit_on_file_size_leaves_the_older_one():
    LIST.write_text(OLDER)
    run = start(f"9 --spill . --list {LIST}", limits={resource.RLIMIT_FSIZE: 100_000})
    assert listing_ends_early(run, 9) == (1, "polycubes: shapes.txt: it's too large\n")


def check_keys_that_outgrow_the_budget_leave_the_older_list():
    LIST.write_text(OLDER)
    run = start(f"12 -j 1 --no-spill --memory 32M --list {LIST}")
    code, message = listing_ends_early(run, 11)
    assert code == 1 and "memory" in message, (code, message)


def check_another_hard_link_keeps_the_older_list():
    LIST.write_text(OLDER)
    os.link(LIST, "other")
    listed("4", 8)
    assert open("other").read() == OLDER


run_checks(globals())
