#!/usr/bin/env python3
# Runs a job of 5,000 runs through the built program, reads the SVG as XML, and checks the cut list
# against sums that are worked out here.
import os
import random
import subprocess
import xml.etree.ElementTree as xml

RUNS = 5000
FACE, DEPTH = {15: 20, 22: 28}, {15: 11, 22: 16}
with open("table", "w") as table:
    table.write("code,kind,size,face,depth\n")
    for a, b in [(15, 15), (22, 15), (22, 22)]:
        table.write(f"E{a}<{b},elbow,{a}x{b},{FACE[a]}x{FACE[b]},{DEPTH[a]}x{DEPTH[b]}\n")

# A staircase never meets itself, so its only flags are for short runs.
rng = random.Random(1)
lengths = [39, 40, 55, 56, 1200, 1_000_000_000]
runs = [(["north", "up", "east"][i % 3], rng.choice(lengths), rng.choice([15, 22])) for i in range(RUNS)]
job = ", ".join(f"{way} {length} mm in {diameter}" for way, length, diameter in runs)
result = subprocess.run(
    [os.environ["PROGRAM"], "--fittings", "table"], input=job.encode(), capture_output=True, timeout=120
)
assert result.returncode == 1, result.stderr

words = [text.text for text in xml.fromstring(result.stdout).iter("{http://www.w3.org/2000/svg}text")]
first_cell = words.index("Cut") + 1
short_runs = 0
for i, (way, length, diameter) in enumerate(runs):
    fittings = 1 if i in (0, RUNS - 1) else 2
    is_short = length < fittings * FACE[diameter]
    short_runs += is_short
    cut = "TOO SHORT" if is_short else str(length - fittings * (FACE[diameter] - DEPTH[diameter]))
    row = words[first_cell + 11 * i :][:11]
    assert row[:4] + row[10:] == [str(i + 1), str(diameter), way, str(length), cut], row

assert len(result.stderr.splitlines()) == short_runs
