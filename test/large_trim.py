#!/usr/bin/env python3
# Runs a main with 1,000 open branches through the built program, with the most trim. It reads the
# SVG as XML, and checks that just the open ends get trim, that the runs keep their lengths, and that
# the other lists go by Sawn.
import os
import random
import string
import subprocess
import xml.etree.ElementTree as xml

BRANCHES, SAW, TRIM = 1000, 3, 300
with open("table", "w") as table:
    table.write("code,kind,size,face,depth,length\nT,tee,22,29,16,\nR,tee,22x22x15,25,11,\n")
    table.write("C,coupling,22,17,16,\nP2,pipe,22,,,2000\nP3,pipe,22,,,3000\n")

# Many of the 22 mm branches are split, and some only for the sake of their trim. There are no 15 mm lengths.
rng = random.Random(1)
job = "north 77 m in 22"
said = [77_000]
for i in range(BRANCHES):
    branch = rng.randint(2500, 9500) if i % 2 else rng.choice([25, 900, 10**9])
    said += [branch, rng.randint(100, 2700)]
    job += f"\nbranch up {branch} mm in {22 if i % 2 else 15}, back, north {said[-1]} mm"

command = [os.environ["PROGRAM"], "--fittings", "table", "--saw", str(SAW), "--trim", str(TRIM)]
result = subprocess.run(command, input=job.encode(), capture_output=True, timeout=120)
assert result.returncode == 0, result.stderr

words = [text.text for text in xml.fromstring(result.stdout).iter("{http://www.w3.org/2000/svg}text")]


def rows(title, columns, end):
    cells = words[words.index(title) + 1 + columns : end]
    return [cells[at : at + columns] for at in range(0, len(cells), columns)]


cut_list = rows("Cut list (mm)", 13, words.index("Picking list") - 1)
for name, _, _, stated, start, _, allow_a, finish, _, allow_b, cut, trim, sawn in cut_list:
    assert int(allow_a) + int(cut) + int(allow_b) == int(stated), name
    assert int(trim) == TRIM * [start, finish].count("open"), name
    assert int(sawn) == int(cut) + int(trim), name
assert sum(int(row[11]) for row in cut_list) == TRIM * (BRANCHES + 2)

runs = [0] * len(said)
for row in cut_list:
    runs[int(row[0].rstrip(string.ascii_lowercase)) - 1] += int(row[3])
assert runs == said

planned = []
for pipe, _, length, name, sawn, remains in rows("Cutting plan (mm)", 6, None):
    if pipe:
        left = int(length)
    assert int(sawn) <= left, name
    left = max(left - int(sawn) - SAW, 0)
    assert int(remains) == left, name
    planned.append((name, sawn))

assert sorted(planned) == sorted((row[0], row[12]) for row in cut_list if row[1] == "22")
total = sum(int(row[12]) for row in cut_list if row[1] == "15")
picking_list = rows("Picking list", 3, words.index("Cutting plan (mm)"))
assert picking_list[-1] == [f"{total} mm", "pipe", f"15 mm pipe, in {BRANCHES // 2} pieces"]
