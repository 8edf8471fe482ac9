#!/usr/bin/env python3
# Runs a job of 5,000 runs through the built program, reads the SVG as XML, and checks the cut list
# against sums that are worked out here.
import random

from sheets import Sheet

RUNS = 5000
FACE, DEPTH = {15: 20, 22: 28}, {15: 11, 22: 16}
table = "code,kind,size,face,depth\n"
for a, b in [(15, 15), (22, 15), (22, 22)]:
    table += f"E{a}<{b},elbow,{a}x{b},{FACE[a]}x{FACE[b]},{DEPTH[a]}x{DEPTH[b]}\n"

# A staircase never meets itself, so its only flags are for short runs.
rng = random.Random(1)
lengths = [39, 40, 55, 56, 1200, 1_000_000_000]
runs = [(["north", "up", "east"][i % 3], rng.choice(lengths), rng.choice([15, 22])) for i in range(RUNS)]
job = ", ".join(f"{way} {length} mm in {diameter}" for way, length, diameter in runs)
sheet = Sheet(table, job, exit_code=1)

cut_list = sheet.cut_list()
assert len(cut_list) == RUNS
short_runs = 0
for i, (way, length, diameter) in enumerate(runs):
    fittings = 1 if i in (0, RUNS - 1) else 2
    is_short = length < fittings * FACE[diameter]
    short_runs += is_short
    cut = "TOO SHORT" if is_short else str(length - fittings * (FACE[diameter] - DEPTH[diameter]))
    row = cut_list[i]
    assert row[:4] + row[10:] == [str(i + 1), str(diameter), way, str(length), cut], row

assert len(sheet.errors) == short_runs
