#!/usr/bin/env python3
# Runs a main with 1,000 open branches through the built program, with the most trim. It reads the
# SVG as XML, and checks that just the open ends get trim, that the runs keep their lengths, and that
# the other lists go by Sawn.
import random

from sheets import Sheet

BRANCHES, SAW, TRIM = 1000, 3, 300
STOCK = {"P2": 2000, "P3": 3000}
table = "code,kind,size,face,depth,length\nT,tee,22,29,16,\nR,tee,22x22x15,25,11,\nC,coupling,22,17,16,\n"
table += "".join(f"{code},pipe,22,,,{length}\n" for code, length in STOCK.items())

# Many of the 22 mm branches are split, and some only for the sake of their trim. There are no 15 mm lengths.
rng = random.Random(1)
job = "north 77 m in 22"
said = [77_000]
for i in range(BRANCHES):
    branch = rng.randint(2500, 9500) if i % 2 else rng.choice([25, 900, 10**9])
    said += [branch, rng.randint(100, 2700)]
    job += f"\nbranch up {branch} mm in {22 if i % 2 else 15}, back, north {said[-1]} mm"

sheet = Sheet(table, job, saw=SAW, trim=TRIM)
sheet.check_runs(said)

cut_list = sheet.cut_list()
for name, _, _, _, start, _, _, finish, _, _, cut, trim, sawn in cut_list:
    assert int(trim) == TRIM * [start, finish].count("open"), name
    assert int(sawn) == int(cut) + int(trim), name
assert sum(int(row[11]) for row in cut_list) == TRIM * (BRANCHES + 2)

sheet.check_cutting_plan(STOCK, [(row[0], row[12]) for row in cut_list if row[1] == "22"])
total = sum(int(row[12]) for row in cut_list if row[1] == "15")
assert sheet.picking_list()[-1] == [f"{total} mm", "pipe", f"15 mm pipe, in {BRANCHES // 2} pieces"]
