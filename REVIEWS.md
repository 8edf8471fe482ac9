# Reviews

## 2027-01-07, a second look
Three small bugs, each of them rare. I looked where the review below didn't: at the choice of corner, ties
between fittings, the words that README.md doesn't list, and the ways that input arrives. That review's
bugs and questions are still open. Jobs use examples/fittings.csv.

### Bugs
**1. `22 mm diameter` just before a length swaps the two, with no warning.**

    22 mm diameter 2 m north

- Right: 2000 mm of 22 mm pipe, as `22 mm pipe 2 m north` and `diameter 22 mm 2 m north` give, or else a
  refusal (rule 4).
- Seen: exit 0, with a 22 mm cut of "2000 mm pipe" on both lists. `dia` does the same. A job with more
  runs is refused, but for the wrong reason: the table has no fitting for 2000 mm.

**2. `--out` replaces the job's file, if a script has read some of it first.**

    printf 'Smith, 12 Mill Lane\n22 mm pipe, north 2 m, up 1 m\n' > job
    { read -r customer; tmp/main --fittings examples/fittings.csv --out job; } < job

- Right: exit 2, and the job is kept. NOTES.md says that `--out` may not name the job's file, even if the
  job comes in by `< file`.
- Seen: exit 0, and `job` now holds the SVG, so the job is lost. `<> job` does the same.

**3. The corner that's chosen can draw two tees as joined, though other corners are clear.**

    15 mm pipe, north 2 m, down 500 mm, branch north 1.5 m, down 2 m, west 1 m, branch down 1 m

- Right: a view such as `--view sw`, in which nothing touches. README.md says that the corner is the
  clearest one unless it's set.
- Seen: the view from the south-east. The open outlets of tees B and E, which are over 2 m apart, are drawn
  on top of each other, so runs 3, 4 and 5 look like a closed loop. The lists are right.

### For the owner to decide
These aren't counted as bugs, but could hurt a customer.
- **Naming a tee by its size can reduce the main, with no warning.** Both of these give 15 mm pipe going
  north, after `22 mm pipe, north 2 m to a 15 mm tee,`. README.md allows it, since the size goes to the next
  run. Refuse a tee's size if that run goes straight on?
  - `left 1 m, back, off the 15 mm tee, straight on 1 m` picks T22-15-15. With `off the tee`, the main
    stays 22, and the tee is T22-22-15.
  - `straight on 1 m, back, left 600 mm` bushes the main down to 15, and leaves the side branch in 22.
- **A main that's reduced and then stops at a tee is left open at its old size.** `22 mm pipe, north 2 m,
  reduce to 15 to a tee, left 1 m` picks T22-22-15, and the spare outlet is 22. If the main is carried on,
  it's 15, from a T22-15-15. NOTES.md says both that this reduces the main, and that a spare outlet has the
  size that arrives. Which should win?
- **A second `--fittings` replaces the first, with no warning.** With the pipe rows in one file and the
  fittings in a second, `north 7 m in 22, up 1 m` gets one 6988 mm piece and no couplings. Refuse it?
- **A comment after the title is printed.** `job: Smith # owes us for last time` is all on the customer's
  sheet. But a title such as `Flat #3` needs its `#`.
- **Pipes can be drawn on top of each other,** where README.md only warns of labels. Of 12,000 random jobs
  of 3 to 14 runs, 18 had a stretch of one pipe along another, and 112 more had a fitting or an open end
  on something that it doesn't meet. Is that good enough?
- **Some everyday tables are refused whole:** one that's saved as Windows-1252 with a `°` in it, one whose
  lines end in a lone carriage return, and one with `3/4" elbow` typed without quotes. Read them?

### What I tried
- 20,000 junctions with random tables full of ties, against a separate search of every fitting and chain of
  bushes. The parts, the ties, Enters, Allow, the picking list's counts and the refusals all agreed.
- 72,000 random sheets, read back from the SVG for things that overlap, and compared with the other corners
  where any did. I looked at eight in a browser.
- 3,000 jobs that were worded from known runs, each also wrapped at every word. The only wrong sheets were
  from the wrapped diameter that's listed below. 60,000 strings of random words caused no crash. About 100
  more wordings by hand.
- 28 tables, with byte-order marks, other encodings, mixed separators and markup. Titles with markup and
  control characters still gave valid XML.
- Repeated options, closed and full streams, folders, and pipes as inputs.
- Size: 1,000 runs with a table of 20,000 rows take 3 s.

## 2027-01-07, after `--trim`
Two bugs, both in reading the job. I found none in the trim, the cut lengths or the cutting plan.
Jobs below use examples/fittings.csv, unless they give a table.

### Bugs
**1. After `back, off the tee`, a later `back` lands one tee short, and can give a wrong sheet with no
warning.**

    22 mm pipe, north 2 m
    a 15 mm branch up 1 m, branch east 1 m, branch north 1 m
    back, off the tee, east 1 m
    back, back, straight on 1 m

- Right: run 6 is 22 mm pipe going north from tee A, as it is with `off the tee,` left out. Those words
  only speak of the tee that `back` has reached, and never add one (rule 8). All three of its outlets
  are then taken, and README.md said that `back` returns to the last tee that's still open.
- Seen: exit 0, and run 6 is 15 mm pipe going up from tee B. `on the branch` does the same.

It also refuses good jobs, with exit 2. Both of these get a sheet with `off the tee,` left out:
- `22 mm pipe, north 2 m, branch left 1 m, back, off the tee, north 1 m, branch left 1 m, back to the
  main, north 1 m` is told that "the last tee is on a branch". Both tees are on the main, and README.md
  only refuses `back to the main` in a branch off a branch.
- `22 mm pipe, north 2 m, branch left 1 m, branch up 1 m, back, off the tee, west 1 m, back, north 1 m`
  is told that "more than three pipes meet".

One wording in the test "reduce and increase are read like change…" relies on the extra `back`.

**2. `a branch in 15` is refused where `a 15 mm branch` is read, if `and a half meter` follows.** Minor.

    22 mm pipe, north 2 m, a branch in 15 and a half meter left

- Right: a 500 mm branch in 15, going west, which `a 15 mm branch and a half meter left` gives. Rule 7
  says that the two wordings give the same sheet.
- Seen: exit 2, "a run has a direction, but no length (15500 mm is the branch's diameter…".

### For the owner to decide
These aren't counted as bugs, but could hurt a customer.
- **Trim refuses ordinary jobs,** as the open question in NOTES.md says. `north 4 m in 22` is refused
  with any trim, and `north 3 m in 22, up 1 m` with 13 mm or more. So was a third of my random jobs,
  which had many long runs. Should a joint be moved or added instead?
- **A diameter just after a run can go to the wrong run, with no warning.** `east 1 m to 15 mm pipe, up
  1 m` makes the east run 15 mm too, though `east 1 m to a tee` puts the tee at its far end. If a line
  wraps between `up 1 m` and `in 15, east 1 m`, the up run keeps its old size, though with a comma there
  it's refused as unclear. Refuse both?
- **Some wordings still add a tee, with no warning.** After `branch left 1 m`, so does `on branch, up
  1 m`, with no `the`. So do `on the left branch, 1 m` and `the` at a line's end, and `east, a tee, 1 m`
  has its tee at the run's start. You've settled all but the first. Refuse that one?
- **The bodies of fittings never collide.** `22 mm pipe, north 2 m, east 1 m, south 1 m, west 977 mm, up
  1 m` has no flag, though it leaves an elbow 1 mm of room for its wall beside run 1. Is that enough?
- **Ditto marks in a hand-typed table swallow rows.** If two rows have just `"` as their description,
  CSV takes all between the marks as one cell. With `C22,coupling,22,17,16,,"` and then
  `P22,pipe,22,,,3000,"`, the pipe row is lost, and `north 7 m in 22` is one 7000 mm piece, with exit 0.
  Refuse a cell with a line break in it?

### What I tried
- 4,000 random jobs, half with random tables, with and without trim and with every saw. A separate model
  agreed on the sums, Trim, Sawn, the cutting plan, the picking list and which jobs trim refuses. Trim
  never changed the flags, or the drawings that I compared. I also looked at one sheet in a browser.
- About 90 wordings: numbers in words, points and commas, wrapped lines, nested branches and `back`.
- 28 odd tables: other separators and line ends, quotes, control characters, cut short, and doubled.
- Odd values of `--trim`. `--out` on an input, through links, and where the write fails. The same job
  twice, and the output piped back in.
- Size: a sheet of 5,000 runs takes 3 s, a spiral of 1,000 takes 6 s, and a table of 36,000 rows 0.1 s.
