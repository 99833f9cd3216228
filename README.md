# gridnorm

Adds points at the extrema of font outlines and rounds all points to whole units, without flipping a
contour, exceeding a tolerance or creating a crossing. If the nearest grid points would do any of
those, it tries others nearby. If none work, it leaves the glyph unchanged and says where and why.

    stet build -o tmp/gridnorm
    tmp/gridnorm example.glyphs --tolerance 0.45 --out tmp/rounded.glyphs

The report goes to standard error:

    arch: strays at most 0.340, 3 segments (was 2)
    frame: left unchanged
      line 13, near (1, 9): contour 1 would touch contour 2 (line 15)
    1 glyph normalized, 1 left unchanged

With the default tolerance, `frame` is normalized too, by moving its left edge from 0.6 to 0.

| Argument | Meaning |
|-|-|
| `FILE` | the glyphs to read, or `-` for standard input |
| `-o`, `--out FILE` | where to write the outlines, in place of standard output |
| `-t`, `--tolerance UNITS` | how far an outline may stray, to three decimal places (1 by default) |
| `--reach UNITS` | how far the search may go from a nearest grid point along each axis (2 by default, and 0 for no search) |
| `--kink DEGREES` | how far a smooth join may bend, from 0.1 to 30 in tenths (no limit by default) |
| `--allow-kinks` | with `--kink`, normalize a glyph even if some kinks can't be mended, and list them |
| `--gap UNITS` | add no point that's nearer than this to an end of its segment, from 0 to 50 in thousandths (0 by default) |

It exits with 0 if every glyph was normalized, 1 if some were left unchanged, 2 for bad input or
options, and 3 if the outlines couldn't be written.

It refuses an `--out` that's the file named as the input. Redirection by the shell isn't protected:
`gridnorm - -o FILE < FILE` replaces FILE, and `gridnorm FILE > FILE` empties it.

## What rounding may change
Contours that lay side by side never come out overlapping, however thin they are. A contour's holes
never come to fill it, unless they were drawn filling it to within 0.001 units. No part of a loop
changes sides. But these can happen within the tolerance, with no warning:
- **Joined strokes may come apart.** An overlap of a fraction of a unit, or a touch, can become a crack.
- **A pinched hole may open.** If it touches the outside at one point, it can come out as a notch.
- **A stroke with no area may gain a sliver of ink,** when its points no longer line up.
- **A hairline may close up** if its sides already met. So a thin frame keeps some ink, but may lose
  some of its sides, and a thin hole that's joined along an edge, or lies between two touches, may
  vanish.
- **A smooth join may get a kink,** unless you give `--kink`.

## Smooth joins
Rounding can put a kink in a join that was drawn smooth. With `--kink 2`, a join is smooth if it has a
curve on at least one side and was drawn with a bend of 2 degrees or less. So is a point that's added
at an extremum, except at a cusp. None may come out bending by more than that, so nearby grid points
are tried, and if none work the glyph is left unchanged. The report gives each glyph's largest bend:

    ramp: strays at most 0.207, 4 segments (was 4), kinks at most 1.0 degrees

With `--allow-kinks` too, every glyph that's normalized without `--kink` still is, with as many joins
mended as the search managed. The rest are listed under the glyph, which counts as normalized for the
exit code:

      line 4, near (38, 17): contour 1 kinks by 3.6 degrees
    1 glyph normalized (1 with kinks), 0 left unchanged

## Stubs
An extremum that's a unit or two from a drawn point leaves a stub of a curve between them. With
`--gap 3`, an extremum is near if it's less than 3 units from either end of its own segment, and the
curve isn't split there. Its points are rounded, or moved nearby, so that it no longer turns back.
If that can't be done everywhere in a glyph, the glyph comes out as it does without `--gap`. If it's
normalized then, the report says so, since it may have stubs:

    lip: strays at most 0.041, 4 segments (was 3)
      normalized without --gap

So a wider gap isn't always better. In DejaVu Serif at 1000 units and slanted by 12 degrees, 105 glyphs
gain a curve under 3 units long. With `--gap 3`, 104 lose them as cubics and 100 as quadratics, in
under half a second. With `--gap 50` fewer than 20 do, since most have a deep extremum that's near too.

`--allow-kinks` still only affects a glyph that would be refused. So one that only kinks with the gap
is normalized without it, and one that kinks either way keeps the gap.

## The format
One command to a line, as in [example.glyphs](example.glyphs). Coordinates are absolute.

| Line | Meaning |
|-|-|
| `glyph NAME` | begins a glyph |
| `move X Y` | begins a contour |
| `line X Y` | a straight line |
| `quad CX CY X Y` | a quadratic curve |
| `cubic C1X C1Y C2X C2Y X Y` | a cubic curve |
| `close` | ends the contour, with a line back to its start if it needs one |
| `# …` | a comment |

Numbers run from -1000000 to 1000000, and are read to the nearest millionth.

## How it works
- **Deviation** is the farthest that any point of a new contour is from the old one, or the other
  way round. It's bounded over whole curves by their control points, and not by sampling, and is
  reported rounded up to a thousandth. Rounding error can add under 0.00001 units. A segment is only
  compared with its counterpart and the two beside that, so where several points crowd into one
  unit, the bound can be well above the true distance, and a tight tolerance can refuse a good glyph.
- **Direction** is the sign of a contour's exact area. A contour that encloses any area may not
  flatten or shrink to a point, even if its net area is zero, as a symmetric bow tie's is.
- **Loops.** Where a contour touches itself at a single point without crossing, it makes two loops.
  Each keeps its direction, some area and its side of the other, as a contour of its own would.
- **Crossings** are resolved to 0.0001 units. Outlines that come that close count as touching, and a
  crossing about that shallow can't be told from a touch, or from the sharp corner that it's next to.
  An old crossing may slide by at most two segments, so an outline whose segments are much shorter
  than a unit can be refused for an overlap that it always had. Any number of edges may cross at one
  point, which means within 0.01 units of each other. But crossings that are close together, and not
  at one point, may be taken for new ones. Then good points may be moved, or the glyph refused.
- **Regions** are checked once the outlines have no fault. Segments are cut where they meet, and a
  point beside each part shows which contours cover it. That finds overlaps, filled contours and parts
  of loops that have changed sides. An overlap is seen down to 0.00000005 units wide.
- **The search** mends one fault at a time, and tries up to 800 arrangements for each. It first moves
  level and upright runs of points together, and only then single points. On a long fault, it works
  on 32 segments at a time. Faults of regions come after the others, and a small one gets some 8,000
  arrangements. It isn't exhaustive, so it can miss a solution.
- **Kinks** are mended last, in the same two stages, with some 3,000 arrangements for each kink at each
  stage. A repair may move three segments on each side of the join, along with points that are level
  with theirs. It's only kept if it makes no other join kink, and breaks no other rule.

A font of 6,000 glyphs takes under a second. A tolerance so tight that thousands of glyphs fail
takes about half a minute, and so can one fault that runs along a thousand segments and can't be
mended.

With `--kink 2`, DejaVu Serif at 1000 units and slanted by 12 degrees takes about half a second. Of its
2,061 glyphs, 2 are refused as cubics and 3 as quadratics. A limit of 0.1 takes about half a minute.

## What's proved, checked and tested
The proofs hold with any options. They're about runs that finish, and about the contours that were
read. That commands and numbers are read correctly, and that there's no panic or endless search, is
only tested.

**Proved**
- **Writing.** Each glyph is written once, in order. A normalized one has each of its contours, closed
  and in whole numbers. That it keeps its `glyph` line and its comments is only tested.
- **Unchanged glyphs.** Every line of the input is stored once, in order, as it was read, apart from its
  line end and a byte-order mark. A refused glyph is written from its stored lines, and has at least
  one reason. That each line is stored with the right glyph is only tested.
- **The exit code** of a run that wrote its outlines is 0 if every glyph was normalized, and 1 if not.
- **The input.** Nothing is written until the system has said that `--out` isn't the file that was
  named as the input, and no other code changes a file.
- **Rounding.** The nearest grid value is whole, and at most half a unit away. The search keeps each
  point whole and within `--reach` of that. It never changes a line, a quadratic or a cubic to another
  kind.
- **Direction and extrema.** The areas that give a contour's direction are exact. The test for extrema
  misses none: a segment that passes never moves both ways along an axis.
- **What's checked is what's written.** A normalized outline is the one that passed the checks below,
  less its segments of no length. The checks never see an earlier position of a point.
- **The deviation** of a normalized glyph is within the tolerance, and is at least the bound that was
  found for each segment, to within 0.000002 units. That those bounds are right is only tested.
- **The kink options.** A glyph that's normalized without `--kink` still is with `--kink` and
  `--allow-kinks`. If no kink is found in it, `--kink` doesn't change its outline. `--allow-kinks` only
  changes a glyph that would otherwise be refused.
- **The gap.** A glyph that's normalized without `--gap` still is with it. The option changes no outline
  if no near extremum is found in the glyph, or it's refused, or it's marked `normalized without --gap`.
  A glyph only gets that mark if the gap would hide a loop, leave a kink or make the search fail. That
  the option finds the near extrema and puts no point at them is only tested.

**Checked on every glyph,** with a proof that none is normalized without passing
- The contours are all there, with their directions, on whole units, and with no extremum between
  points. This check is in exact arithmetic, and is proved to let nothing else through.
- A contour that enclosed some area still does. Where the net area is zero, that rests on an exact
  test of whether it retraces its own path. That this test is right is only tested.
- Every segment's deviation bound is within the tolerance, the search for new crossings and touches
  was given every segment and found none, no contour hopped over a neighbor that was listed for it,
  and no loop that was listed along a segment flipped, flattened or hopped. That these four checks
  are right is only tested.
- No overlap was found in a pair of contours that was listed as meeting, none of those contours was
  found filled by its holes, and no part of a listed loop was found on a new side. That these three
  checks are right, and that the lists are complete, is only tested.
- With `--kink`, the bend that's measured at each smooth join is at most the glyph's largest. It's
  also within the limit, unless kinks are allowed and it's in the glyph's list, with its coordinates.
  Telling which joins are smooth, and measuring them, is only tested.

**Only tested**
- That a deviation bound is never below the true distance, that all crossings and touches are found
  and told from old ones, and that every neighbor within a hop is listed and judged correctly. There
  are examples on both sides of their limits. Plain models also judge random rings, clusters, shallow
  crossings, specks, shared edges, bow ties and degenerate glyphs, by their distances, directions and
  ink, where they cross or touch, and which side of each neighbor a contour is on.
- That every loop is found, and is cut from the rest at the right place. A plain model judges random
  thin loops of lines and curves as contours of their own, and dented ones that can leave a spike.
- That contours and loops that lay side by side don't overlap, and that holes don't fill a contour. A
  plain model measures the areas of random slivers and frames of lines. Curves only have examples.
- That a glyph on whole units with a point at every extremum keeps its outline, on random pinwheels.
- That smooth joins, corners and cusps are told apart, by examples, and that bends are measured
  correctly. A plain model measures every join that comes out of random smooth glyphs, and those
  beside a curve where short lines can be dropped. The other models judge random glyphs whose kinks
  were mended.
- That just the near extrema are passed over, by examples at the limit and a plain model on random
  glyphs, and that a loop within an unsplit piece is noticed. The other models judge random glyphs
  with a gap too.
- That splitting a curve keeps its shape. Deviation and crossings are measured from the split curve.
- That the search finds a solution, and that a good glyph isn't refused.
- Getting the input's text from its file, and that the program reads its own output back as the same
  contours.
- That the text reaches the `--out` file whole. For standard output, it's proved to be what's printed.
- The report's words and numbers, including where and why a glyph was refused.
