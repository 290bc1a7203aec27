#!/usr/bin/env python3
# On a nearly straight sensor, cones stay open and end nowhere. That mustn't take quadratic time.
import random

from checker import check, run_program

SECONDS = 20


def bow(direction, tolerance):
    """A 32-bit converter with a row for each display step, which bows by half a step."""
    return [
        (at * 20_000 - direction * (at * (200_000 - at) // 10**6), at - tolerance, at + tolerance)
        for at in range(200_001)
    ]


def check_bow(direction, rounding):
    most = run_program(bow(direction, 2), rounding, 8, "--guard", "most", "--sizes", seconds=SECONDS)
    assert most.returncode == 0 and "\nNo shorter table keeps a guard of 1.\n" in most.stdout, most
    if rounding == "down":
        assert "output\n           0       1\n  4000000000  199999\n" in most.stdout, most

    for rows, options in ((bow(direction, 2), ("--guard", "2")), (bow(direction, 0), ())):
        refused = run_program(rows, rounding, 8, *options, seconds=SECONDS)
        assert refused.returncode == 1 and refused.stdout == "", refused


random.seed(1)
check_bow(1, "down")
check_bow(-1, "up")
check("the sizes of a bow", bow(1, 2), "down", 8, "--sizes", seconds=SECONDS)
