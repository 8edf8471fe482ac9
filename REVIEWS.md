# Reviews

## 2027-01-07, after `--trim`
Two bugs, both in reading the job. I found none in the trim, the cut lengths or the cutting plan.
Jobs below use examples/fittings.csv, unless they give a table.

### Bugs
**1. After `back, off the tee`, a later `back` lands one tee short, and can give a wrong sheet with no
warning.**

    22 mm pipe, north 2 m
    a 15 mm branch up 1 m, branch east 1 m, branch north 1 m
    back, off the tee, east 1 m
    back, back, straight on 1 m

- Right: run 6 is 22 mm pipe going north from tee A, as it is with `off the tee,` left out. Those words
  only speak of the tee that `back` has reached, and never add one (rule 8). All three of its outlets
  are then taken, and README.md said that `back` returns to the last tee that's still open.
- Seen: exit 0, and run 6 is 15 mm pipe going up from tee B. `on the branch` does the same.

It also refuses good jobs, with exit 2. Both of these get a sheet with `off the tee,` left out:
- `22 mm pipe, north 2 m, branch left 1 m, back, off the tee, north 1 m, branch left 1 m, back to the
  main, north 1 m` is told that "the last tee is on a branch". Both tees are on the main, and README.md
  only refuses `back to the main` in a branch off a branch.
- `22 mm pipe, north 2 m, branch left 1 m, branch up 1 m, back, off the tee, west 1 m, back, north 1 m`
  is told that "more than three pipes meet".

One wording in the test "reduce and increase are read like change…" relies on the extra `back`.

**2. `a branch in 15` is refused where `a 15 mm branch` is read, if `and a half meter` follows.** Minor.

    22 mm pipe, north 2 m, a branch in 15 and a half meter left

- Right: a 500 mm branch in 15, going west, which `a 15 mm branch and a half meter left` gives. Rule 7
  says that the two wordings give the same sheet.
- Seen: exit 2, "a run has a direction, but no length (15500 mm is the branch's diameter…".

### For the owner to decide
These aren't counted as bugs, but could hurt a customer.
- **Trim refuses ordinary jobs,** as the open question in NOTES.md says. `north 4 m in 22` is refused
  with any trim, and `north 3 m in 22, up 1 m` with 13 mm or more. So was a third of my random jobs,
  which had many long runs. Should a joint be moved or added instead?
- **A diameter just after a run can go to the wrong run, with no warning.** `east 1 m to 15 mm pipe, up
  1 m` makes the east run 15 mm too, though `east 1 m to a tee` puts the tee at its far end. If a line
  wraps between `up 1 m` and `in 15, east 1 m`, the up run keeps its old size, though with a comma there
  it's refused as unclear. Refuse both?
- **Some wordings still add a tee, with no warning.** After `branch left 1 m`, so does `on branch, up
  1 m`, with no `the`. So do `on the left branch, 1 m` and `the` at a line's end, and `east, a tee, 1 m`
  has its tee at the run's start. You've settled all but the first. Refuse that one?
- **The bodies of fittings never collide.** `22 mm pipe, north 2 m, east 1 m, south 1 m, west 977 mm, up
  1 m` has no flag, though it leaves an elbow 1 mm of room for its wall beside run 1. Is that enough?
- **Ditto marks in a hand-typed table swallow rows.** If two rows have just `"` as their description,
  CSV takes all between the marks as one cell. With `C22,coupling,22,17,16,,"` and then
  `P22,pipe,22,,,3000,"`, the pipe row is lost, and `north 7 m in 22` is one 7000 mm piece, with exit 0.
  Refuse a cell with a line break in it?

### What I tried
- 4,000 random jobs, half with random tables, with and without trim and with every saw. A separate model
  agreed on the sums, Trim, Sawn, the cutting plan, the picking list and which jobs trim refuses. Trim
  never changed the flags, or the drawings that I compared. I also looked at one sheet in a browser.
- About 90 wordings: numbers in words, points and commas, wrapped lines, nested branches and `back`.
- 28 odd tables: other separators and line ends, quotes, control characters, cut short, and doubled.
- Odd values of `--trim`. `--out` on an input, through links, and where the write fails. The same job
  twice, and the output piped back in.
- Size: a sheet of 5,000 runs takes 3 s, a spiral of 1,000 takes 6 s, and a table of 36,000 rows 0.1 s.
