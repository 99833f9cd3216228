# Notes

## Open questions about the spec
- **Is touching a crossing?** The spec only forbids crossing. Contours that come to touch close up a
  gap, so a new touch is refused too. A touch that was already there may stay, but may not become a
  crossing.
- **How far may an old crossing move and still be "where it was before"?** It may slide along a
  stretch where the two original strands ran within 2 units of each other, by at most two segments.
  If it ends up within 2 units of where it was, the strands only have to have been that close at its
  new place. It may also disappear. So where segments are much shorter than a unit, a glyph can be
  refused for an overlap that it always had. The limit could be a length in place of a count.
- **May an old touch or crossing spread into a shared edge?** Only as far as it may slide, and
  within that it excuses any touch. A gap that closes any farther from it is a new touch. So a
  hairline wedge of any length may close up if its sides already met at one end.
- **Which way does a contour run if it crosses itself?** The way of its net signed area.
- **Is redirected input protected too?** No. `gridnorm - -o FILE < FILE` replaces FILE, since it
  wasn't named as the input.

## Rules that must always hold
1. Every contour is still there, is closed, and runs the same way round, so ink stays ink and a
   hole stays a hole, whether I drew it as its own contour or as a loop that touches the rest at one
   point.
2. No contour crosses itself or a neighbor where it didn't before.
3. No part of a curve strays farther than my tolerance, or farther than the report says.
4. In a glyph that was normalized, every point is on whole units, and every extremum has a point.
5. A glyph that can't be normalized is left exactly as I drew it, and I'm told where and why.
6. The file that I name as the input is never overwritten.
7. No such loop, and no contour that enclosed some area, comes out enclosing none.

## Other rules
- Handles are rounded as well as on-curve points. Halves round up, even below zero.
- A segment that rounds to no length is dropped, so an extremum very near a point merges with it.
- Lines stay lines, quadratics stay quadratics and cubics stay cubics. A contour keeps its start.
- Where a contour as drawn touches itself at a single point, without crossing there, that *pinch*
  divides it into two loops. Each keeps its direction, doesn't flatten or shrink to a point, and
  stays on its side of the rest. A tiny loop that's made by a crossing may vanish.
- A touch that takes in two drawn points, 0.001 units or more apart, is a shared edge and not a pinch.
- Once a loop has a fault, the search doesn't part its pinch.
- A loop's fault is reported at its pinch, with the line of the loop's first segment.
- A contour encloses some area unless it retraces all of its own path exactly.
- No contour may double back along itself where it didn't, or hop to the other side of a neighbor,
  even one that it shares edges with. A contour that is or becomes a single point may land on a
  neighbor.
- A segment that's under 0.001 units long is part of its corner, and isn't an old touch.
- A smooth join may get a slight kink. A level or upright line or handle only tilts if the search
  found nothing else.
- The reasons given for an unchanged glyph are the faults that the search couldn't mend.
- Comments and blank lines are kept. In a normalized glyph, those inside a contour move ahead of it.
- Input lines end with LF or CR LF. A line that goes on after a CR is a syntax error.
- Output has LF line ends and no byte-order mark, even in an unchanged glyph.
- A syntax error anywhere stops the run, and nothing is written. Glyph names may repeat.
