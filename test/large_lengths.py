#!/usr/bin/env python3
# Runs a job of 2,000 runs, in up to 26 pieces each, through the built program. It reads the SVG as
# XML, and checks that the pieces add up and that the picked lengths yield each of them once.
import collections
import os
import random
import subprocess
import xml.etree.ElementTree as xml

RUNS, SAW = 2000, 3
STOCK = {"P2": 2000, "P3": 3000}
with open("table", "w") as table:
    table.write("code,kind,size,face,depth,length\nE,elbow,22,28,16,\nC,coupling,22,17,16,\n")
    for code, length in STOCK.items():
        table.write(f"{code},pipe,22,,,{length}\n")

# A staircase never meets itself.
rng = random.Random(1)
lengths = [rng.randint(56, 78_000 if i % 10 == 0 else 7000) for i in range(RUNS)]
lengths[1] = 26 * 3000 + 25 * 2 + 2 * 12
job = ", ".join(f"{['north', 'up', 'east'][i % 3]} {length} mm in 22" for i, length in enumerate(lengths))
command = [os.environ["PROGRAM"], "--fittings", "table", "--saw", str(SAW)]
result = subprocess.run(command, input=job.encode(), capture_output=True, timeout=120)
assert result.returncode == 0, result.stderr

words = [text.text for text in xml.fromstring(result.stdout).iter("{http://www.w3.org/2000/svg}text")]


def rows(title, columns, end):
    cells = words[words.index(title) + 1 + columns : end]
    return [cells[at : at + columns] for at in range(0, len(cells), columns)]


cut_list = rows("Cut list (mm)", 11, words.index("Picking list") - 1)
totals = [0] * RUNS
for name, _, _, stated, _, _, allow_a, _, _, allow_b, cut in cut_list:
    assert int(allow_a) + int(cut) + int(allow_b) == int(stated), name
    totals[int(name.rstrip("abcdefghijklmnopqrstuvwxyz")) - 1] += int(stated)
assert totals == lengths

picked = collections.Counter(E=RUNS - 1, C=len(cut_list) - RUNS)
sawn = []
for pipe, code, _, name, cut, remains in rows("Cutting plan (mm)", 6, None):
    if pipe:
        picked[code] += 1
        left = STOCK[code]
    assert int(cut) <= left, name
    left = max(left - int(cut) - SAW, 0)
    assert int(remains) == left, name
    sawn.append((name, cut))

assert sorted(sawn) == sorted((row[0], row[10]) for row in cut_list)
picking_list = rows("Picking list", 3, words.index("Cutting plan (mm)"))
assert [(code, int(quantity)) for quantity, code, _ in picking_list] == sorted(picked.items())
