# Notes

## Rules that must always hold
1. Every contour is still there, is closed, and runs the same way round, so ink stays ink and a
   hole stays a hole, whether I drew it as its own contour or as a loop that touches the rest at one
   point. No such loop, and no contour that enclosed some area, comes out enclosing none.
2. No contour crosses itself or a neighbor where it didn't before.
3. No part of a curve strays farther than my tolerance, or farther than the report says.
4. In a glyph that was normalized, every point is on whole units, and every extremum has a point.
   A glyph that's already like that keeps its outline.
5. A glyph that can't be normalized is left exactly as I drew it, and I'm told where and why.
6. The file that I name as the input is never overwritten.
7. With `--kink`, no smooth join of a normalized glyph bends by more than the report says, or by more
   than my limit unless I allowed kinks and that join is listed. Dropping a segment never hides a
   kink where I drew no corner.
8. Neither `--kink` nor `--allow-kinks` ever costs me another rule, and `--allow-kinks` never loses
   me a glyph that's normalized without `--kink`.
9. `--gap` never loses me a glyph that's normalized without it, and changes neither the outline nor
   the report of a glyph with no near extremum.
10. Contours that lay side by side, apart or touching, never come out overlapping, however thin.
11. A contour's holes never come to fill it, alone or together, whatever else is in the glyph. So an
    island may not come to fill the hole that it's in. Holes that were drawn filling a contour, to
    within 0.001 units, may stay so.

## Other rules

### Rounding
- Handles are rounded as well as on-curve points. Halves round up, even below zero.
- A contour keeps its start. A segment that rounds to no length is dropped, so an extremum very near
  a point merges with it.
- A level or upright line or handle only tilts if the search found nothing else.

### Crossings and touches
- A new touch is refused. An old one may stay or disappear, but may not become a crossing. A segment
  that's under 0.001 units long is part of its corner, and isn't an old touch.
- An old crossing may disappear, or slide by at most two segments along a stretch where the original
  strands ran within 2 units of each other. If it ends up within 2 units of where it was, the strands
  only have to have been that close at its new place. With `--gap`, the two segments are counted
  without near extrema.
- An old touch or crossing may spread into a shared edge as far as it may slide, if that flattens no
  contour and no loop, and leaves no contour filled by its holes.
- No contour may double back along itself where it didn't, or hop to the other side of a neighbor,
  even one that it shares edges with. A contour that is or becomes a single point may land on a
  neighbor.

### Areas and loops
- A contour encloses some area unless it retraces all of its own path exactly.
- A contour or a loop that crosses itself runs the way of its net area. If that's zero, it may come
  out running either way. A loop's counts as zero if it's under 0.000002 units times its length.
- A *pinch* is a single point where a contour as drawn touches itself without crossing, and divides it
  into two loops. A touch that takes in two drawn points, 0.001 units or more apart, is a shared edge
  and not a pinch. A tiny loop that's made by a crossing may vanish.
- No part of a loop may get to the other side of the rest, even a part of no width, unless an old
  crossing with the rest slides past it or disappears. A part may come to lie along the rest, but a
  loop that lay beside the rest may not come to overlap it.
- A pinch may come apart, as any old touch may, and its loop is then judged as if a line joined its
  ends. But once a loop has a fault, the search doesn't part its pinch.
- Contours lie *side by side* if neither reaches into the other by more than a touch, even with a
  spike. That includes a stroke with no area, unless it crosses another such stroke.
- A contour's *holes* are the contours that run the other way, and either have less area or come out
  within it, so a hole may poke out. They were drawn filling it if they left no ink that's more than
  0.001 units wide. Those that did don't excuse others that come to fill it without them.

### `--kink`
- A join's *bend* is the angle between the ways that the outline arrives and leaves, rounded up to a
  tenth of a degree. A handle that lies on the join, or a segment of no length, is passed over.
- A join is only smooth if it has a curve on one side or both. Any `quad` or `cubic` is a curve, even a
  straight one. A segment that's drawn with no length isn't a side, so the next one counts.
- An added point is at a *cusp* if the curve turns right round within about a millionth of a unit. The
  tip of any wider hairpin is smooth.
- Where segments are dropped, by rounding or by the search, the joins at their ends become one, which
  is reported as the last of them. It's smooth if at least one of them was, and none was a cusp or
  drawn bending by more than the limit.

### `--gap`
- An extremum's distance from the ends of its segment is measured in a straight line, on the curve as
  drawn, so added points don't count as ends. One that's within 0.00000001 units of the gap counts as
  exactly that far, and isn't near.
- A glyph also comes out as it does without `--gap` if it has a loop that lies within one unsplit
  piece. Any glyph that does without the gap has the same report as without the option, except that
  if it's normalized, `  normalized without --gap` is the second line, ahead of any kinks.

### The report
- The reasons given for an unchanged glyph are the faults that the search couldn't mend, and then
  its unmended kinks. Overlaps, filled contours and parts of loops that change sides are only looked
  for if it has no other fault but kinks.
- A loop's fault is reported at its pinch, with the line of the loop's first segment.
- A kink is reported at its join as drawn, with the line of the segment that leaves it or holds the
  added point. Kinks are listed in outline order.

### Input and output
- A syntax error anywhere stops the run, and nothing is written. Glyph names may repeat.
- Comments and blank lines are kept. In a normalized glyph, those inside a contour move ahead of it.
- Input lines end with LF or CR LF. A CR among a line's leading or trailing white space is accepted,
  and any other is a syntax error.
- Output has LF line ends and no byte-order mark, even in an unchanged glyph. But a line that's copied
  to the output keeps any CR in its white space, so one that ended with CR CR LF ends with CR LF.
- Zeros at the end of an option's number don't count as decimal places, so `--kink 2.00` is 2.
