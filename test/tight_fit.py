#!/usr/bin/env python3
# A table that fits isn't refused just because the default beam missed it.
import random

from checker import check, output_at, run_program

SECONDS = 60

EIGHT_ROWS = [
    (2381, -319902560, -319211260),
    (4000, -303474653, -302034692),
    (33244, -5, 4),
    (47000, 141968496, 143074963),
    (57000, 245771434, 246600648),
    (66000, 338668221, 339431989),
    (68000, 360026387, 360026394),
    (95607, 633997509, 635756498),
]


def noisy(readings, outputs, seed, tolerance=20):
    """Every reading of a converter, with noise of up to 19 steps around the given table."""
    rows = []
    for reading in range(readings[-1] + 1):
        seed = seed * 16807 % 2147483647
        middle = output_at(readings, outputs, "nearest", reading) + seed % 39 - 19
        rows.append((reading, middle - tolerance, middle + tolerance))
    return rows


def check_beam_is_the_limit(rows, max_entries, *options):
    refused = run_program(rows, "nearest", max_entries, *options, seconds=SECONDS)
    assert refused.returncode == 1 and "a larger --beam may do better" in refused.stderr, refused


random.seed(1)
converter = noisy((0, 3000, 6000, 29000, 48000, 65535), (0, 21018, 42619, 201593, 338377, 462124), 1)
check("a noisy converter", converter, "nearest", 12, seconds=SECONDS)
check_beam_is_the_limit(converter, 12, "--beam", "512")
check("eight rows", EIGHT_ROWS, "nearest", 3, "--zero", "33244", seconds=SECONDS)
check_beam_is_the_limit(EIGHT_ROWS, 3, "--zero", "33244", "--beam", "65536")

# Each is built around a table that has a margin of 1 or 3, so that table's size is enough, and so
# is its guard.
for number in range(6):
    readings = (0, *sorted(random.sample(range(1000, 65000, 1000), random.randint(2, 5))), 65535)
    outputs = [0]
    for left, right in zip(readings, readings[1:]):
        outputs.append(outputs[-1] + int((right - left) * random.uniform(6.8, 7.3)))
    tolerance, options = (22, ("--guard", "3")) if number % 2 else (20, ())
    rows = noisy(readings, outputs, random.randint(1, 10**9), tolerance)
    check(f"planted table {number}", rows, "nearest", len(readings) + 1, *options, seconds=SECONDS)
