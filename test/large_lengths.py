#!/usr/bin/env python3
# Runs a job of 2,000 runs, in up to 26 pieces each, through the built program. It reads the SVG as
# XML, and checks that the pieces add up and that the picked lengths yield each of them once.
import random

from sheets import Sheet

RUNS, SAW = 2000, 3
STOCK = {"P2": 2000, "P3": 3000}
table = "code,kind,size,face,depth,length\nE,elbow,22,28,16,\nC,coupling,22,17,16,\n"
table += "".join(f"{code},pipe,22,,,{length}\n" for code, length in STOCK.items())

# A staircase never meets itself.
rng = random.Random(1)
lengths = [rng.randint(56, 78_000 if i % 10 == 0 else 7000) for i in range(RUNS)]
lengths[1] = 26 * 3000 + 25 * 2 + 2 * 12
job = ", ".join(f"{['north', 'up', 'east'][i % 3]} {length} mm in 22" for i, length in enumerate(lengths))
sheet = Sheet(table, job, saw=SAW)
sheet.check_runs(lengths)

cut_list = sheet.cut_list()
picked = sheet.check_cutting_plan(STOCK, [(row[0], row[10]) for row in cut_list])
picked.update(E=RUNS - 1, C=len(cut_list) - RUNS)
assert [(code, int(quantity)) for quantity, code, _ in sheet.picking_list()] == sorted(picked.items())
