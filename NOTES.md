# Notes

## Open questions about the spec
- **Is touching a crossing?** The spec only forbids crossing. Contours that come to touch close up a
  gap, so a new touch is refused too. A touch that was already there may stay, but may not become a
  crossing.
- **How far may an old crossing move and still be "where it was before"?** It may slide along a
  stretch where the two original strands ran within 2 units of each other, by at most two segments.
  It may also disappear.
- **Which way does a contour run if it crosses itself?** The way of its net signed area. A contour
  whose area is exactly zero has no direction to keep.

## Rules that must always hold
1. Every contour is still there, is closed, and runs the same way round, so ink stays ink and a
   hole stays a hole.
2. No contour crosses itself or a neighbor where it didn't before.
3. No part of a curve strays farther than my tolerance, or farther than the report says.
4. In a glyph that was normalized, every point is on whole units, and every extremum has a point.
5. A glyph that can't be normalized is left exactly as I drew it, and I'm told where and why.
6. My input file is never overwritten.
