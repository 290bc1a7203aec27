#!/usr/bin/env python3
# Runs the built program on large and awkward inputs, and checks each printed table with exact
# arithmetic of its own.
import bisect
import math
import os
import random
import re
import subprocess

TOP = 10**18


def output_at(readings, outputs, rounding, reading):
    at = bisect.bisect_left(readings, reading)
    if readings[at] == reading:
        return outputs[at]
    run = readings[at] - readings[at - 1]
    rise, left_over = divmod((outputs[at] - outputs[at - 1]) * (reading - readings[at - 1]), run)
    goes_up = {"down": False, "nearest": 2 * left_over >= run, "up": left_over > 0}[rounding]
    return outputs[at - 1] + rise + goes_up


def check_bends(name, lines, rows, readings, outputs, rounding, is_shortest, zero):
    for at in range(1, len(readings) - 1):
        needed, cause = (tuple(map(int, re.findall(r"-?\d+", line))) for line in lines[2 * at - 1 : 2 * at + 1])
        if lines[2 * at - 1].endswith(f": zero is held at reading {zero}, but"):
            reading, lowest, highest = zero, 0, 0
        else:
            reading, lowest, highest = needed[1:]
            assert needed[1:] in rows, (name, at)

        if len(cause) == 1:
            neighbors = slice(at - 1, at + 2, 2)
            assert cause[0] == output_at(readings[neighbors], outputs[neighbors], rounding, reading), (name, at)
            assert not lowest <= cause[0] <= highest, (name, at)
            assert lines[2 * at].endswith("may not need this bend.") != is_shortest, (name, at)
            continue

        left, right, bound = cause[:3], cause[3:6], cause[6]
        assert left in rows and right in rows and left[0] < readings[at] < right[0], (name, at)
        ends = (left[0], right[0])
        if "at most" in lines[2 * at]:
            assert lowest > bound == output_at(ends, (left[2], right[2]), "up", reading), (name, at)
        else:
            assert highest < bound == output_at(ends, (left[1], right[1]), "down", reading), (name, at)


def narrowed(rows, guard):
    cuts = [min(guard, (highest - lowest) // 2) for _, lowest, highest in rows]
    return [(reading, lowest + cut, highest - cut) for (reading, lowest, highest), cut in zip(rows, cuts)]


def check(name, rows, rounding, max_entries, *options):
    random.shuffle(rows)
    text = "reading,lowest,highest\n" + "".join("%d,%d,%d\n" % row for row in rows)
    command = [os.environ["PROGRAM"], "-n", str(max_entries), "-r", rounding, *options]
    run = subprocess.run(command, input=text, capture_output=True, text=True, timeout=120)
    assert run.returncode == 0, (name, run.stderr)
    table, margins, bends, *sizes = (section.splitlines() for section in run.stdout.split("\n\n"))
    size = int(table[0].split()[1].replace(",", ""))
    verdict = table[2 + size]
    guard = int(verdict.split()[-1][:-1]) if "--guard" in options else 0
    assert guard <= max((highest - lowest) // 2 for _, lowest, highest in rows), name
    assert len(sizes) == ("--sizes" in options), name
    if sizes:
        choices = [tuple(map(int, line.split())) for line in sizes[0][2:] if line.startswith(" ")]
        assert all(list(column) == sorted(set(column)) for column in zip(*choices)), name
        assert choices[-1] == (size, guard), name

    readings, outputs = zip(*(map(int, line.split()) for line in table[2 : 2 + size]))
    measured = {row[0] for row in rows}
    assert len(readings) <= max_entries and measured.issuperset(readings), name
    assert readings[0] == min(measured) and readings[-1] == max(measured), name
    assert list(readings) == sorted(set(readings)) and list(outputs) == sorted(outputs), name

    zero = int(options[options.index("--zero") + 1]) if "--zero" in options else None
    if zero is not None:
        assert output_at(readings, outputs, rounding, zero) == 0, name
        assert table[-1] == f"Zero is held at reading {zero}.", name

    outcomes = []
    for reading, lowest, highest in rows:
        output = output_at(readings, outputs, rounding, reading)
        cut = min(guard, (highest - lowest) // 2)
        assert lowest + cut <= output <= highest - cut, (name, reading)
        outcomes.append([reading, lowest, output, highest, min(output - lowest, highest - output)])
    outcomes.sort(key=lambda outcome: (outcome[4], outcome[0]))
    assert [list(map(int, line.split())) for line in margins[2:]] == outcomes[:5], name
    if size <= 2:
        assert bends[1:] == ["  None."], name
    else:
        assert [int(line.split()[1][:-1]) for line in bends[1::2]] == list(readings[1:-1]), name
    is_shortest = verdict.startswith("No shorter") and "zero" not in verdict
    check_bends(name, bends, set(narrowed(rows, guard)), readings, outputs, rounding, is_shortest, zero)
    return guard


def curve(count, start, span, tolerance):
    rows = []
    for at in range(count):
        part = at / count
        output = start + int(span * (part + 0.1 * part**2 + 0.02 * math.sin(9 * part)))
        output += random.randint(-tolerance // 4, tolerance // 4)
        rows.append((start + at * (span // count), output - tolerance, output + tolerance))
    return rows


def stairs(count):
    rows, output = [], 0
    for reading in range(count):
        output += random.choice([0, 0, 23])
        rows.append((reading, output - 2, output + 2))
    return rows


def fan(count):
    """A single output next to a wide band splits what the cones reach into many runs."""
    middle = [(reading, 0, TOP) for reading in range(2, count)]
    return [(0, -10**15, 0), (1, 0, 0), *middle, (count, TOP, TOP)]


def barely_concave(count):
    """With the whole tolerance taken off, cones stay open but end nowhere, for quadratic time."""
    return [(at * 10**12 + at * at, at - 1000, at + 1000) for at in range(count)]


def zeroed(rows, at, offset):
    """Moves the curve so that 0 is `offset` above the middle of row `at`. Also returns the option."""
    zero, lowest, highest = rows[at]
    shift = (lowest + highest) // 2 + offset
    return [(reading, low - shift, high - shift) for reading, low, high in rows], ("--zero", str(zero))


random.seed(1)
check("every reading of a 16-bit converter", curve(65536, 0, 10**6, 200), "nearest", 32)
check("values near the bounds", curve(500, -TOP + 10**15, 17 * 10**17, 10**14), "up", 64, "--beam", "999")
check("a bend at nearly every other reading", stairs(100_000), "down", 100_000)
check("fanned cones", fan(40), "down", 3)

converter = (curve(65536, 0, 10**6, 200), "nearest", 26, "--beam", "32")
widest = check("the widest guard for a converter", *converter, "--guard", "most", "--sizes")
assert check("a guard for a converter", *converter, "--guard", str(widest - 1)) == widest - 1
extreme = curve(500, -TOP + 10**15, 17 * 10**17, 10**14)
check("guards near the bounds", extreme, "up", 40, "--beam", "64", "--guard", "most", "--sizes")
assert check("the largest guard", [(-TOP, -TOP, TOP), (TOP, -TOP, TOP)], "up", 2, "--guard", "most") == TOP
assert check("a guard that can't fit", barely_concave(200_000), "down", 8, "--beam", "16", "--guard", "most") >= 990

rows, zero = zeroed(curve(65536, 0, 10**6, 200), 9000, 150)
assert check("a converter's zero", rows, "nearest", 32, "--beam", "32", "--guard", "most", "--sizes", *zero) <= 50
rows, zero = zeroed(curve(500, -TOP + 10**15, 17 * 10**17, 10**14), 260, 0)
check("a zero near the bounds", rows, "up", 64, "--beam", "999", *zero)
rows, zero = zeroed(stairs(100_000), 50_000, 2)
check("a zero among many bends", rows, "down", 100_000, *zero)
rows, zero = zeroed([(at * 1000, at * 37 - 200, at * 37 + 200) for at in range(20_000)], 0, 160)
check("a zero that's off a straight line", rows, "down", 2, *zero)
