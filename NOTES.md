# Notes

## Open questions about the spec
- **May a loop's pinch come apart?** Yes, as any old touch may. One in the middle of a sloping or
  curved segment seldom has a grid point to stay on, and the search may part one to mend some other
  fault. The loop is then judged as if a line closed the gap, so a hole can come out as a notch with
  a narrow mouth. Forbidding that would change glyphs whose loops neither flip nor flatten.
- **Should a loop that's joined along an edge be kept too?** Only one that a single touch cuts off
  is. A thin hole at the end of a slit, or between two touches, may still close up.

## Rules that must always hold
1. Every contour is still there, is closed, and runs the same way round, so ink stays ink and a
   hole stays a hole, whether I drew it as its own contour or as a loop that touches the rest at one
   point.
2. No contour crosses itself or a neighbor where it didn't before.
3. No part of a curve strays farther than my tolerance, or farther than the report says.
4. In a glyph that was normalized, every point is on whole units, and every extremum has a point.
5. A glyph that can't be normalized is left exactly as I drew it, and I'm told where and why.
6. The file that I name as the input is never overwritten.
7. No such loop, and no contour that enclosed some area, comes out enclosing none.

## Other rules
- Handles are rounded as well as on-curve points. Halves round up, even below zero.
- A segment that rounds to no length is dropped, so an extremum very near a point merges with it.
- Lines stay lines, quadratics stay quadratics and cubics stay cubics. A contour keeps its start.
- A new touch is refused. An old one may stay or disappear, but may not become a crossing.
- An old crossing may disappear, or slide by at most two segments along a stretch where the original
  strands ran within 2 units of each other. If it ends up within 2 units of where it was, the strands
  only have to have been that close at its new place.
- An old touch or crossing may spread into a shared edge as far as it may slide. So a hairline wedge
  whose sides already met at one end may close up, if that flattens no contour and no loop.
- A contour or a loop that crosses itself runs the way of its net area. If that's zero, it may come
  out running either way. A loop's counts as zero if it's under 0.000002 units times its length.
- Where a contour as drawn touches itself at a single point, without crossing there, that *pinch*
  divides it into two loops. Each keeps its direction, doesn't flatten or shrink to a point, and
  stays on its side of the rest. A tiny loop that's made by a crossing may vanish.
- A touch that takes in two drawn points, 0.001 units or more apart, is a shared edge and not a pinch.
- Once a loop has a fault, the search doesn't part its pinch.
- A loop's fault is reported at its pinch, with the line of the loop's first segment.
- A contour encloses some area unless it retraces all of its own path exactly.
- No contour may double back along itself where it didn't, or hop to the other side of a neighbor,
  even one that it shares edges with. A contour that is or becomes a single point may land on a
  neighbor.
- A segment that's under 0.001 units long is part of its corner, and isn't an old touch.
- A smooth join may get a slight kink. A level or upright line or handle only tilts if the search
  found nothing else.
- The reasons given for an unchanged glyph are the faults that the search couldn't mend.
- Comments and blank lines are kept. In a normalized glyph, those inside a contour move ahead of it.
- Only the file that's named as the input is protected from being overwritten.
- Input lines end with LF or CR LF. A line that goes on after a CR is a syntax error.
- Output has LF line ends and no byte-order mark, even in an unchanged glyph.
- A syntax error anywhere stops the run, and nothing is written. Glyph names may repeat.
