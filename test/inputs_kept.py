#!/usr/bin/env python3
# However the job's file reaches the built program, and by whatever name --out gives it, the job is
# kept. Any other output is still written.
import itertools
import os
import pathlib
import pty
import subprocess

JOB = b"# Smith\n22 mm pipe, north 2 m, up 1 m\n"
job, sheet = pathlib.Path("job"), pathlib.Path("sheet")
pathlib.Path("table").write_text("code,kind,size,face,depth\nE22,elbow,22,28,16\n")
job.write_bytes(JOB)
os.link("job", "hard")
os.symlink("job", "soft")
os.mkdir("folder")


def run(args, **streams):
    command = [os.environ["PROGRAM"], "--fittings", "table", "--lists", *args]
    return subprocess.run(command, stderr=subprocess.PIPE, timeout=60, **streams)


names = ["job", "folder/../job", os.path.abspath("job"), "hard", "soft", "/dev/stdin"]
modes = [os.O_RDONLY, os.O_RDWR, os.O_RDWR | os.O_APPEND]
for case in itertools.product(names + ["sheet"], modes, [0, JOB.index(b"22")], [[], ["/dev/stdin"]]):
    out, mode, already_read, named = case
    sheet.write_text("yesterday's")
    opened = os.open("job", mode)
    os.read(opened, already_read)
    result = run([*named, "--out", out], stdin=opened)
    os.close(opened)
    assert job.read_bytes() == pathlib.Path("hard").read_bytes() == JOB, case
    if out == "sheet":
        assert result.returncode == 0 and "1988" in sheet.read_text(), (case, result)
    else:
        assert result.returncode == 2 and b"one of the inputs" in result.stderr, (case, result)

# A pipe has no file to lose, and nor has a terminal that's both the input and the output.
assert run(["--out", "sheet"], input=JOB).returncode == 0
keyboard, terminal = pty.openpty()
os.write(keyboard, JOB + b"\x04")
result = run(["--out", "/dev/stdout"], stdin=terminal, stdout=terminal)
assert result.returncode == 0, result
