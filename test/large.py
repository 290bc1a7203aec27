#!/usr/bin/env python3
# Runs the built program on large and awkward inputs.
import math
import random

from checker import check

TOP = 10**18


def curve(count, start, span, tolerance):
    rows = []
    for at in range(count):
        part = at / count
        output = start + int(span * (part + 0.1 * part**2 + 0.02 * math.sin(9 * part)))
        output += random.randint(-tolerance // 4, tolerance // 4)
        rows.append((start + at * (span // count), output - tolerance, output + tolerance))
    return rows


def stairs(count):
    rows, output = [], 0
    for reading in range(count):
        output += random.choice([0, 0, 23])
        rows.append((reading, output - 2, output + 2))
    return rows


def fan(count):
    """A single output next to a wide band splits what the cones reach into many runs."""
    middle = [(reading, 0, TOP) for reading in range(2, count)]
    return [(0, -10**15, 0), (1, 0, 0), *middle, (count, TOP, TOP)]


def barely_concave(count):
    """With the whole tolerance taken off, cones stay open but end nowhere, for quadratic time."""
    return [(at * 10**12 + at * at, at - 1000, at + 1000) for at in range(count)]


def zeroed(rows, at, offset):
    """Moves the curve so that 0 is `offset` above the middle of row `at`. Also returns the option."""
    zero, lowest, highest = rows[at]
    shift = (lowest + highest) // 2 + offset
    return [(reading, low - shift, high - shift) for reading, low, high in rows], ("--zero", str(zero))


random.seed(1)
check("every reading of a 16-bit converter", curve(65536, 0, 10**6, 200), "nearest", 32)
check("values near the bounds", curve(500, -TOP + 10**15, 17 * 10**17, 10**14), "up", 64, "--beam", "999")
check("a bend at nearly every other reading", stairs(100_000), "down", 100_000)
check("fanned cones", fan(40), "down", 3)

converter = (curve(65536, 0, 10**6, 200), "nearest", 26, "--beam", "32")
widest = check("the widest guard for a converter", *converter, "--guard", "most", "--sizes")
assert check("a guard for a converter", *converter, "--guard", str(widest - 1)) == widest - 1
extreme = curve(500, -TOP + 10**15, 17 * 10**17, 10**14)
check("guards near the bounds", extreme, "up", 40, "--beam", "64", "--guard", "most", "--sizes")
assert check("the largest guard", [(-TOP, -TOP, TOP), (TOP, -TOP, TOP)], "up", 2, "--guard", "most") == TOP
assert check("a guard that can't fit", barely_concave(200_000), "down", 8, "--beam", "16", "--guard", "most") >= 990

rows, zero = zeroed(curve(65536, 0, 10**6, 200), 9000, 150)
assert check("a converter's zero", rows, "nearest", 32, "--beam", "32", "--guard", "most", "--sizes", *zero) <= 50
rows, zero = zeroed(curve(500, -TOP + 10**15, 17 * 10**17, 10**14), 260, 0)
check("a zero near the bounds", rows, "up", 64, "--beam", "999", *zero)
rows, zero = zeroed(stairs(100_000), 50_000, 2)
check("a zero among many bends", rows, "down", 100_000, *zero)
rows, zero = zeroed([(at * 1000, at * 37 - 200, at * 37 + 200) for at in range(20_000)], 0, 160)
check("a zero that's off a straight line", rows, "down", 2, *zero)
