# Runs the built program, and checks each printed table with exact arithmetic of its own.
import bisect
import os
import random
import re
import subprocess


def output_at(readings, outputs, rounding, reading):
    at = bisect.bisect_left(readings, reading)
    if readings[at] == reading:
        return outputs[at]
    run = readings[at] - readings[at - 1]
    rise, left_over = divmod((outputs[at] - outputs[at - 1]) * (reading - readings[at - 1]), run)
    goes_up = {"down": False, "nearest": 2 * left_over >= run, "up": left_over > 0}[rounding]
    return outputs[at - 1] + rise + goes_up


def check_bends(name, lines, rows, readings, outputs, rounding, is_shortest, zero):
    for at in range(1, len(readings) - 1):
        needed, cause = (tuple(map(int, re.findall(r"-?\d+", line))) for line in lines[2 * at - 1 : 2 * at + 1])
        if lines[2 * at - 1].endswith(f": zero is held at reading {zero}, but"):
            reading, lowest, highest = zero, 0, 0
        else:
            reading, lowest, highest = needed[1:]
            assert needed[1:] in rows, (name, at)

        if len(cause) == 1:
            neighbors = slice(at - 1, at + 2, 2)
            assert cause[0] == output_at(readings[neighbors], outputs[neighbors], rounding, reading), (name, at)
            assert not lowest <= cause[0] <= highest, (name, at)
            assert lines[2 * at].endswith("may not need this bend.") != is_shortest, (name, at)
            continue

        left, right, bound = cause[:3], cause[3:6], cause[6]
        assert left in rows and right in rows and left[0] < readings[at] < right[0], (name, at)
        ends = (left[0], right[0])
        if "at most" in lines[2 * at]:
            assert lowest > bound == output_at(ends, (left[2], right[2]), "up", reading), (name, at)
        else:
            assert highest < bound == output_at(ends, (left[1], right[1]), "down", reading), (name, at)


def narrowed(rows, guard):
    cuts = [min(guard, (highest - lowest) // 2) for _, lowest, highest in rows]
    return [(reading, lowest + cut, highest - cut) for (reading, lowest, highest), cut in zip(rows, cuts)]


def run_program(rows, rounding, max_entries, *options, seconds):
    random.shuffle(rows)
    text = "reading,lowest,highest\n" + "".join("%d,%d,%d\n" % row for row in rows)
    command = [os.environ["PROGRAM"], "-n", str(max_entries), "-r", rounding, *options]
    return subprocess.run(command, input=text, capture_output=True, text=True, timeout=seconds)


def check(name, rows, rounding, max_entries, *options, seconds=120):
    run = run_program(rows, rounding, max_entries, *options, seconds=seconds)
    assert run.returncode == 0, (name, run.stderr)
    table, margins, bends, *sizes = (section.splitlines() for section in run.stdout.split("\n\n"))
    size = int(table[0].split()[1].replace(",", ""))
    verdict = table[2 + size]
    guard = int(verdict.split()[-1][:-1]) if "--guard" in options else 0
    assert guard <= max((highest - lowest) // 2 for _, lowest, highest in rows), name
    assert len(sizes) == ("--sizes" in options), name
    if sizes:
        choices = [tuple(map(int, line.split())) for line in sizes[0][2:] if line.startswith(" ")]
        assert all(list(column) == sorted(set(column)) for column in zip(*choices)), name
        if "--guard" in options:
            assert choices[-1] == (size, guard), name

    readings, outputs = zip(*(map(int, line.split()) for line in table[2 : 2 + size]))
    measured = {row[0] for row in rows}
    assert len(readings) <= max_entries and measured.issuperset(readings), name
    assert readings[0] == min(measured) and readings[-1] == max(measured), name
    assert list(readings) == sorted(set(readings)) and list(outputs) == sorted(outputs), name

    zero = int(options[options.index("--zero") + 1]) if "--zero" in options else None
    if zero is not None:
        assert output_at(readings, outputs, rounding, zero) == 0, name
        assert table[-1] == f"Zero is held at reading {zero}.", name

    outcomes = []
    for reading, lowest, highest in rows:
        output = output_at(readings, outputs, rounding, reading)
        cut = min(guard, (highest - lowest) // 2)
        assert lowest + cut <= output <= highest - cut, (name, reading)
        outcomes.append([reading, lowest, output, highest, min(output - lowest, highest - output)])
    outcomes.sort(key=lambda outcome: (outcome[4], outcome[0]))
    assert [list(map(int, line.split())) for line in margins[2:]] == outcomes[:5], name
    if size <= 2:
        assert bends[1:] == ["  None."], name
    else:
        assert [int(line.split()[1][:-1]) for line in bends[1::2]] == list(readings[1:-1]), name
    is_shortest = verdict.startswith("No shorter") and "zero" not in verdict
    check_bends(name, bends, set(narrowed(rows, guard)), readings, outputs, rounding, is_shortest, zero)
    return guard
