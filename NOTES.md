# Notes

## Open questions about the spec
- **Is a size that a comma parts from its tee the tee's?** In `a tee, in 15, straight on 1 m` it's taken
  as the run's, so the main is reduced, with no warning. Rule 13 only covers a size that's right beside
  `tee` or `branch`. Refusing more would also refuse `back, off the tee, in 15, straight on 1 m`, which
  rule 8 says is the same as `back, in 15, straight on 1 m`.

## Rules that must always hold
1. Every pipe end meets a fitting of its own size, or is marked open.
2. Each cut length plus its fitting allowances equals the stated run exactly, in millimeters. A split
   run's pieces and all of their allowances add up exactly to the run that I said.
3. A run too short for its fittings is flagged, and never given a cut length.
4. Every run that I said is on the sheet, as I said it. What can't be understood is refused.
5. The picking list has just the parts that the drawing uses, and all are from the shop's table.
6. A tee is at the junction where I said it was, or the job is refused.
7. A job gives the same sheet whether I say "to a tee" or ", then a tee", and whether I say
   "a 15 mm branch" or "a branch in 15".
8. Saying "on the branch" or "off the tee" of one that's already there never adds a tee. Between
   `back` and a run, it never changes the sheet.
9. Every diameter that I say is taken by a run, or the job is refused.
10. The lengths on the picking list are just those in the cutting plan, and they yield every piece of
    a stocked diameter exactly once, saw and trim included.
11. Trim is only ever left at an open end. A piece between two fittings is sawn to its Cut exactly.
12. A piece's Sawn is the same in the cut list and in the cutting plan.
13. A size that I say of a tee or a branch never resizes the run that goes straight on.
14. Trim never changes a run's center-to-center length, and no piece is sawn longer than its stock.

## Other rules
- A bare number, as in "up one", takes the unit of the length before it. The clerk is asked to say the
  unit if the number is under 20 and follows centimeters or millimeters, or if it would give 20 m or
  more, or less than 20 mm.
- Left is the left of someone who walks along the pipe. Going up or down doesn't turn them, so
  "north, up, left" ends by going west.
- If the main isn't carried on after a branch, the junction is still a tee, and its straight-on outlet
  is marked open.
- A run is too short when its two fittings would overlap, so that the pipe couldn't go to the bottom
  of both sockets. Fittings that just touch are allowed.
- If the table has nothing for a junction, the job is refused, and the junction is named.
- A junction gets the fewest parts, then the most compact ones, and then the table's earliest row.
  Stock levels, prices and the lengths of the runs play no part. So a run can be flagged as too short
  though a lopsided elbow would fit if it were turned around.
- The most compact parts reach least far from the fitting's center, added up over its outlets. So
  bushes that are hidden inside another part tie, however long they are.
- In a tie, the fitting's row counts first, and it's only turned around if that's better. Then each
  outlet takes the earliest bushes, from the fitting outward.
- A larger fitting is bushed down if the table has no other, even at every socket.
- Two runs in line stay two pieces, joined by a coupling or a reducer.
- A bush is taken to go to the bottom of its socket.
- A tee's spare outlet has the diameter of the run that arrives at it.
- A job is refused if it doubles back, or if three pipes meet at a corner, or four meet at all.
- `back` restores the diameter and the facing that held before the branch.
- Between `back` and a run, any `the tee` or `the branch` is the one that `back` has reached, whatever
  word comes before it. It still needs a run to follow, so `back, off the tee, back` is refused. So is
  `back off the tee`, with no comma.
- `back to a tee` and `back to the branch` are refused. They never mean `back, then a tee`.
- A diameter on its own, after a run and a comma, is refused, since it could belong to either run.
  So is a comma between digits, and a point that could start a number or end a sentence, as in
  "then.5 m" or "...5 m".
- "Reduce to 15 to a tee" reduces the main, as "reduce to 15, then a tee" does, so `back` returns to 15.
  So does "reduce to 15 to a 2 m branch".
- A run takes a diameter that was said on its own if it has that diameter, even as a branch's own size.
- A diameter on its own is refused if it's said twice with no run between, even if it's the same. One
  that waits at a tee may be said again after `back`.
- A diameter that no run takes is refused at the line where it's replaced or left behind, or where the
  job ends. The message also gives the line where it was said.
- Between "a tee" and its run, `reduce to` and `increase to` size that run, even if it goes straight on,
  and are judged against the main's diameter.
- A line of the job ends at a line feed, a carriage return or both, and at any other forced break,
  such as a form feed or a word processor's soft line break.
- A length is never rounded: a fraction of a millimeter is refused. So is any measurement over
  1,000 km, which keeps the sums from overflowing.
- Two runs collide if they share no junction, and their center lines come closer than their radii add
  up to. So a pipe's end counts as rounded, even an open one, and the bodies of fittings aren't counted.
- A run that collides keeps its cut length, and its flag names the first earlier run that it hits.
- For a diameter with no stock lengths, the picking list's pipe is the sum of the cut lengths and any
  trim, with nothing added for the saw or for waste. It leaves out runs that are too short, and says so.
- Two columns called `length` only refuse a table that has a pipe row.
- A long run's joint isn't turned around to save a piece, and its first socket faces the run's start.
- The piece that gives up some length for a run's last may end up under 100 mm itself, so long as its
  fittings don't overlap.
- A junction that can't be made is reported before a run that can't be split, wherever they are.
- Trim doesn't count toward a run's being too short or colliding.
- The drawing isn't to scale, but keeps the order of the junctions and the joints along each axis. A
  split run is drawn longer if its joints need the room.
- `--out` may not name the job's file or the table, even if the job comes in by `< file` or `<> file`,
  or some of it has been read already. A job that comes through a pipe has no file that could be known.
