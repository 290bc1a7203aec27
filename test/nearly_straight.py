#!/usr/bin/env python3
# On a nearly straight sensor, cones stay open and end nowhere. That mustn't take quadratic time.
import math
import random

from checker import check, run_program

SECONDS = 20


def bow(direction, tolerance):
    """A 32-bit converter with a row for each display step, which bows by half a step."""
    return [
        (at * 20_000 - direction * (at * (200_000 - at) // 10**6), at - tolerance, at + tolerance)
        for at in range(200_001)
    ]


def check_bow(direction, rounding):
    most = run_program(bow(direction, 2), rounding, 8, "--guard", "most", "--sizes", seconds=SECONDS)
    assert most.returncode == 0 and "\nNo shorter table keeps a guard of 1.\n" in most.stdout, most
    if rounding == "down":
        assert "output\n           0       1\n  4000000000  199999\n" in most.stdout, most

    for rows, options in ((bow(direction, 2), ("--guard", "2")), (bow(direction, 0), ())):
        refused = run_program(rows, rounding, 8, *options, seconds=SECONDS)
        assert refused.returncode == 1 and refused.stdout == "", refused


def drawn_sensor(direction, tolerance):
    """Strays from a line by less than a step. Some rows may be loose, on one side or on both."""
    count = 150_000
    shape = random.choice([lambda part: 4 * part * (1 - part), lambda part: math.sin(5 * part)])
    depth, noise = random.uniform(0.1, 0.9), random.choice([0, 0, 2])
    rise, spacing = random.choice([1, 1000]), random.choice([10**5, 10**12])
    slack = random.choice([0, rise - 1])
    rows = []
    for at in range(count):
        stray = int(depth * shape(at / count) * spacing / rise) + random.randint(-noise, noise)
        below, above = (at % 2 * slack, 0)[::direction]
        lowest, highest = at * rise - tolerance - below, at * rise + tolerance + above
        rows.append((at * spacing - direction * stray, lowest, highest))
    if random.random() < 0.5:
        rows.append((count * spacing, count * rise // 2, 10**18))
    return rows


random.seed(1)
check_bow(1, "down")
check_bow(-1, "up")
check("the sizes of a bow", bow(1, 2), "down", 8, "--sizes", seconds=SECONDS)

# With room for every row, a search can't stop early. The time allows for a very wide row, which
# takes some 20 searches, in the slower build that's used without --thorough.
for number in range(8):
    direction, rounding = random.choice([(1, "down"), (-1, "up")])
    tolerance, options = random.choice([(0, ()), (2, ("--guard", "most"))])
    rows = drawn_sensor(direction, tolerance)
    check(f"drawn sensor {number}", rows, rounding, len(rows), *options, seconds=100)
