#!/usr/bin/env python3
# Checks that long runs give the same answers as an earlier commit's, for at most 2% more work.
# A gap that small is lost in the clock's noise, so this counts instructions, with valgrind. That
# takes some minutes, and doesn't see time that's spent waiting for memory.
#
# Usage: slow/compare_work.py [COMMIT]
import os
import re
import subprocess
import sys
import tempfile
from concurrent.futures import ThreadPoolExecutor
from pathlib import Path

PROJECT = Path(__file__).resolve().parent.parent
BASELINE = "56f9494"  # Move this when a change is meant to alter the answers or to take longer.
ALLOWED_GROWTH = 0.02


def sheet_of(points, tolerance):
    rows = (f"{reading},{output - tolerance},{output + tolerance}\n" for reading, output in points)
    return "reading,lowest,highest\n" + "".join(rows)


SHEETS = {
    "balance": sheet_of(((40_000 * at, 1_100_000 * at + 3 * at**2) for at in range(200)), 2000),
    "wide": sheet_of(((1000 * at, 10**8 * at + 10**6 * at**2) for at in range(40)), 3_000_000),
    "million": sheet_of(((16 * at, 2 * at + 3 * (at**2 // (2 * 10**10))) for at in range(10**6)), 4),
    "tight": sheet_of(((1000 * at, 40 * at + at**2 // 20_000) for at in range(3000)), 5),
    "nearly straight": sheet_of(((20_000 * at - at * (50_000 - at) // 10**5, at) for at in range(50_001)), 0),
    "stairs": sheet_of(((at, 23 * (at // 3)) for at in range(100_000)), 2),
}

# Each run has a sheet, its options and its exit code.
RUNS = [
    # Sampled searches, for a table, its room to spare, the sizes and a guard.
    ("balance", "-n 16 -r nearest", 0),
    ("balance", "-n 16 -r nearest --sizes", 0),
    ("wide", "-n 16 -r down", 0),
    ("wide", "-n 16 -r up --guard most", 0),
    ("million", "-n 16 -r nearest", 0),
    # Full searches, and those that only choose the words about a zero.
    ("tight", "-n 16 -r down", 0),
    ("tight", "-n 16 -r down --guard most --zero 0", 0),
    # Wider beams before a refusal, and cones that idle.
    ("wide", "-n 8 -r down", 1),
    ("nearly straight", "-n 8 -r down", 1),
    # Many short rounds, so that more of the work is outside the cones.
    ("stairs", "-n 100000 -r up", 0),
    ("stairs", "-n 100000 -r up --guard most --zero 0", 0),
]


def build(source, program):
    subprocess.run(["stet", "build", "-o", program], cwd=source, check=True, stdout=sys.stderr)
    return program


def build_commit(commit, folder):
    archive = subprocess.run(["git", "archive", commit], cwd=PROJECT, check=True, stdout=subprocess.PIPE)
    folder.mkdir()
    subprocess.run(["tar", "-x"], cwd=folder, input=archive.stdout, check=True)
    return build(folder, folder / "main")


def measure(program, sheet, options):
    """Returns the program's answer, and the number of instructions that it ran."""
    with tempfile.NamedTemporaryFile("r") as log:
        counter = ["valgrind", "--tool=cachegrind", "--cache-sim=no", f"--cachegrind-out-file={os.devnull}"]
        command = [*counter, f"--log-file={log.name}", program, *options.split()]
        run = subprocess.run(command, input=SHEETS[sheet], capture_output=True, text=True)
        count = re.search(r"I +refs: +([\d,]+)", log.read())[1]
    return (run.returncode, run.stdout, run.stderr), int(count.replace(",", ""))


with tempfile.TemporaryDirectory() as scratch, ThreadPoolExecutor(os.cpu_count()) as pool:
    commit = sys.argv[1] if len(sys.argv) > 1 else BASELINE
    programs = build_commit(commit, Path(scratch, "earlier")), build(PROJECT, Path(scratch, "main"))
    jobs = [[pool.submit(measure, program, sheet, options) for program in programs] for sheet, options, _ in RUNS]
    growths = []
    for (sheet, options, exit_code), pair in zip(RUNS, jobs):
        (old_answer, old_count), (new_answer, new_count) = (job.result() for job in pair)
        assert new_answer == old_answer and new_answer[0] == exit_code, (sheet, options, old_answer, new_answer)
        growths.append(new_count / old_count - 1)
        print(f"{growths[-1]:+6.1%}  {sheet} {options}", flush=True)

if max(growths) > ALLOWED_GROWTH:
    sys.exit(f"A run takes over {ALLOWED_GROWTH:.0%} more instructions than it did at {commit}.")
