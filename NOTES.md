# Notes

## Open questions about the spec
- **What does a bare number mean, as in "up one"?** It takes the unit of the length before it. Where
  that would give 20 m or more, or less than 20 mm, the clerk is asked to say the unit.
- **Which way is left?** It's the left of someone who walks along the pipe. Going up or down doesn't
  turn them, so "north, up, left" ends by going west.
- **What if the main isn't carried on after a branch?** The junction is still a tee, and its
  straight-on outlet is marked open.
- **When is a run too short?** When its two fittings would overlap, so that the pipe couldn't go to
  the bottom of both sockets. Fittings that just touch are allowed.
- **What if the table has nothing for a junction?** The job is refused, and the junction is named.
  Marking those ends open would give cut lengths that no fitting matches.

## Rules that must always hold
1. Every pipe end meets a fitting of its own size, or is marked open.
2. Each cut length plus its fitting allowances equals the stated run exactly, in millimeters.
3. A run too short for its fittings is flagged, and never given a cut length.
4. Every run that I said is on the sheet, as I said it. What can't be understood is refused.
5. The picking list has just the parts that the drawing uses, and all are from the shop's table.
