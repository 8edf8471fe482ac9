# Notes

## Rules that must always hold
1. Every pipe end meets a fitting of its own size, or is marked open.
2. Each cut length plus its fitting allowances equals the stated run exactly, in millimeters. A split
   run's pieces and all of their allowances add up exactly to the run that I said, whatever the trim.
3. A run too short for its fittings is flagged, and never given a cut length.
4. Every run that I said is on the sheet, as I said it. What can't be understood is refused.
5. The picking list has just the parts that the drawing uses, and all are from the shop's table. Its
   lengths are just those in the cutting plan, and they yield every piece of a stocked diameter exactly
   once, saw and trim included.
6. A tee is at the junction where I said it was, or the job is refused.
7. A job gives the same sheet whether I say "to a tee" or ", then a tee", and whether I say
   "a 15 mm branch" or "a branch in 15".
8. Saying "on the branch" or "off the tee" of one that's already there never adds a tee. Between `back`
   and a run, `the tee` or `the branch` is the one that `back` has reached, whatever word comes before
   it, and never changes the sheet. It needs a break before it and a run after it, so `back off the tee`
   and `back, off the tee, back` are refused.
9. Every diameter that I say is taken by a run, or the job is refused.
10. A size that I say of a tee or a branch never resizes the run that goes straight on. A size that a
    comma parts from its tee is the run's own.
11. Trim is only ever left at an open end, so a piece between two fittings is sawn to its Cut exactly.
    A piece's Sawn is the same in the cut list and in the cutting plan, and never longer than its stock.

## Other rules

### Reading a job
- A line of the job ends at a line feed, a carriage return or both, and at any other forced break,
  such as a form feed or a word processor's soft line break.
- The clerk is asked to say a bare number's unit if the last unit would make it 20 m or more, or less
  than 20 mm.
- A fraction of a millimeter is refused. So is any measurement over 1,000 km, which keeps the sums from
  overflowing.
- A comma between digits is refused. So is a point that could start a number or end a sentence, as in
  "then.5 m" or "...5 m".
- `back to a tee` and `back to the branch` are refused. They never mean `back, then a tee`.
- A diameter on its own, after a run and a comma, is refused, since it could belong to either run. So is
  one that's said twice with no run between, even if it's the same. One that waits at a tee may be said
  again after `back`.
- A run takes a diameter that was said on its own if it has that diameter, even as a branch's own size.
  One that no run takes is refused at the line where it's replaced or left behind, or where the job
  ends. The message also gives the line where it was said.
- "Reduce to 15 to a tee" reduces the main, as "reduce to 15, then a tee" does, so `back` returns to 15.
  So does "reduce to 15 to a 2 m branch".
- Between "a tee" and its run, `reduce to` and `increase to` size that run, even if it goes straight on,
  and are judged against the main's diameter.

### Choosing the parts
- A job is refused if it doubles back, if three pipes meet at a corner or four meet at all, or if the
  table has nothing for a junction. The junction is named, and it's reported before a run that can't be
  split, wherever they are.
- Two runs in line stay two pieces, joined by a coupling or a reducer.
- A larger fitting is bushed down if the table has no other, even at every socket. A bush is taken to go
  to the bottom of its socket.
- The most compact parts reach least far from the fitting's center, added up over its outlets. So
  bushes that are hidden inside another part tie, however long they are.
- In a tie, the fitting's row counts first, and it's only turned around if that's better. Then each
  outlet takes the earliest bushes, from the fitting outward.
- Stock levels, prices and the lengths of the runs play no part. So a lopsided elbow isn't turned around
  to save a run that's too short, nor a long run's joint to save a piece. A joint's first socket faces
  the run's start.

### The sheet
- A run whose two fittings just touch isn't too short.
- The piece that gives up some length for a run's last may end up under 100 mm itself, so long as its
  fittings don't overlap.
- Two runs collide if they share no junction, and their center lines come closer than their radii add
  up to. A run that collides keeps its cut length, and its flag names the first earlier run that it hits.
- The total for a diameter with no stock lengths has nothing added for the saw or for waste.
- The drawing isn't to scale, but keeps the order of the junctions and the joints along each axis. A
  split run is drawn longer if its joints need the room.
- `--out` may not name the job's file or the table, even if the job comes in by `< file` or `<> file`,
  or some of it has been read already. A job that comes through a pipe has no file that could be known.
