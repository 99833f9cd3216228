# Notes

## Open questions about the spec
- Should crossings that are close together, but not at one point, be matched with more care? One of them
  is now and then taken for a new one, so good points move. Mending that would change the outlines of
  glyphs with none of the faults that I listed, so for now it stays.
- May an island come to fill the hole that it's in? For now it may not. Rule 15 holds whatever else is
  in the glyph, so an island counts as that hole's hole, and the white hairline round it is kept.

## Rules that must always hold
1. Every contour is still there, is closed, and runs the same way round, so ink stays ink and a
   hole stays a hole, whether I drew it as its own contour or as a loop that touches the rest at one
   point.
2. No contour crosses itself or a neighbor where it didn't before.
3. No part of a curve strays farther than my tolerance, or farther than the report says.
4. In a glyph that was normalized, every point is on whole units, and every extremum has a point.
5. A glyph that can't be normalized is left exactly as I drew it, and I'm told where and why.
6. The file that I name as the input is never overwritten.
7. No such loop, and no contour that enclosed some area, comes out enclosing none.
8. With `--kink`, no smooth join of a normalized glyph bends by more than the report says, or by more
   than my limit unless I allowed kinks and that join is listed.
9. Neither `--kink` nor `--allow-kinks` ever costs me another rule, and `--allow-kinks` never loses
   me a glyph that's normalized without `--kink`.
10. With `--gap`, a glyph with no near extremum has the same outline and report as without it.
11. `--gap` never loses me a glyph that's normalized without it.
12. A glyph that's already on whole units, with a point at every extremum, keeps its outline.
13. With `--kink`, dropping a segment never hides a kink where I drew no corner.
14. Contours that lay side by side, apart or touching, never come out overlapping, however thin.
15. A contour's holes never come to fill it, alone or together, whatever else is in the glyph. Holes
    that were drawn filling it, to within 0.001 units, may stay so.

## Other rules
- Handles are rounded as well as on-curve points. Halves round up, even below zero.
- A segment that rounds to no length is dropped, so an extremum very near a point merges with it.
- Lines stay lines, quadratics stay quadratics and cubics stay cubics. A contour keeps its start.
- A new touch is refused. An old one may stay or disappear, but may not become a crossing.
- An old crossing may disappear, or slide by at most two segments along a stretch where the original
  strands ran within 2 units of each other. If it ends up within 2 units of where it was, the strands
  only have to have been that close at its new place.
- Any number of edges may cross at one point, and each pair's crossing there is an old one. Crossings
  within 0.01 units of each other are at one point.
- An old touch or crossing may spread into a shared edge as far as it may slide. So a hairline wedge
  whose sides already met at one end may close up, if that flattens no contour and no loop, and
  leaves no contour filled by its holes.
- A contour or a loop that crosses itself runs the way of its net area. If that's zero, it may come
  out running either way. A loop's counts as zero if it's under 0.000002 units times its length.
- Where a contour as drawn touches itself at a single point, without crossing there, that *pinch*
  divides it into two loops. Each keeps its direction, doesn't flatten or shrink to a point, and
  stays on its side of the rest. A tiny loop that's made by a crossing may vanish.
- No part of a loop may change sides, even one of no width, unless an old crossing with the rest
  slides past it or disappears. A part may come to lie along the rest, but a loop that lay beside the
  rest may not come to overlap it.
- A touch that takes in two drawn points, 0.001 units or more apart, is a shared edge and not a pinch.
- A loop's pinch may come apart, as any old touch may. The loop is then judged as if a line closed
  the gap, so a hole can come out as a notch. But once a loop has a fault, the search doesn't part it.
- A thin hole that's joined along an edge, or lies between two touches, may close up.
- A loop's fault is reported at its pinch, with the line of the loop's first segment.
- A contour encloses some area unless it retraces all of its own path exactly.
- No contour may double back along itself where it didn't, or hop to the other side of a neighbor,
  even one that it shares edges with. A contour that is or becomes a single point may land on a
  neighbor.
- Contours lie *side by side* if neither reaches into the other by more than a touch, even with a
  spike. That includes a stroke with no area, unless it crosses another such stroke.
- A contour's *holes* are the contours that run the other way, and either have less area or come out
  within it, so a hole may poke out. They were drawn filling it if they left no ink that's more than
  0.001 units wide. Those that did don't excuse others that come to fill it without them.
- A segment that's under 0.001 units long is part of its corner, and isn't an old touch.
- A level or upright line or handle only tilts if the search found nothing else.
- Without `--kink`, a smooth join may get a kink, and the report doesn't say so.
- A join's *bend* is the angle between the ways that the outline arrives and leaves. A handle that
  lies on the join, or a segment of no length, is passed over. Bends are rounded up to a tenth.
- With `--kink`, a join is *smooth* if, as drawn, it has a curve on at least one side and bends by no
  more than the limit. Any `quad` or `cubic` is a curve, even a straight one. A segment that's drawn
  with no length isn't a side, so the next one counts.
- A point that's added at an extremum is smooth, except at a cusp. That's where the curve turns
  right round within about a millionth of a unit. The tip of any wider hairpin is smooth.
- Where segments are dropped, by rounding or by the search, the joins at their ends become one. It's
  smooth if at least one of them was, and none was a cusp or drawn bending by more than the limit.
- A smooth join that would bend by more than the limit is a fault. It's reported at the join as
  drawn, with the line of the segment that leaves it or holds the added point. Of joins that became
  one, that's the last.
- With `--kink`, a glyph that's refused for another fault has its unmended kinks listed after that.
- Zeros at the end of an option's number don't count as decimal places, so `--kink 2.00` is 2.
- A glyph that's normalized without `--kink`, and has no such fault, comes out the same with it.
- `--allow-kinks` only affects a glyph that's refused with `--kink` and normalized without it. That's
  normalized, with the joins mended that the search could mend, and the rest listed in outline order.
- With `--gap`, an extremum is *near* if, on the curve as drawn, it's less than the gap in a straight
  line from either end of its own segment. Added points don't count as ends. One that's within
  0.00000001 units of the gap counts as exactly that far, and isn't near.
- A curve isn't split at a near extremum. Rule 4 still holds, so the piece has to come out with no
  extremum between its ends, on its nearest grid points or on others within the tolerance and reach.
- If any part of a glyph can't be normalized that way, the whole glyph comes out as it does without
  `--gap`, with the same report. If it's normalized then, `  normalized without --gap` is the second
  line of its report, ahead of any kinks, and it counts as normalized.
- That also goes for a glyph with a loop that lies within one unsplit piece, which couldn't be kept.
- A stub is better than a kink. So with `--allow-kinks`, a glyph that only kinks with the gap is
  normalized without it. One that kinks either way keeps the gap.
- With `--gap`, the two segments that an old crossing may slide by are counted without near extrema.
- The reasons given for an unchanged glyph are the faults that the search couldn't mend. Overlaps,
  filled contours and parts of loops that change sides are only looked for if it has no other fault
  but kinks.
- Comments and blank lines are kept. In a normalized glyph, those inside a contour move ahead of it.
- Only the file that's named as the input is protected from being overwritten.
- Input lines end with LF or CR LF. A line that goes on after a CR is a syntax error.
- Output has LF line ends and no byte-order mark, even in an unchanged glyph.
- A syntax error anywhere stops the run, and nothing is written. Glyph names may repeat.
