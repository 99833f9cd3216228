# gridnorm

gridnorm is a terminal command that gets a font's outlines ready to ship. It adds a point at each
extremum of a curve, which is where the curve turns back horizontally or vertically, and it rounds all
points to whole units. It does that without flipping a contour, creating a crossing, or letting an
outline stray farther than your tolerance. If the nearest grid points would do any of those, it tries
others nearby. If none work, it leaves the glyph unchanged and says where and why.

## Running it
From this folder, build the program and run it on the two glyphs in [example.glyphs](example.glyphs):

    stet build -o tmp/gridnorm
    tmp/gridnorm example.glyphs --tolerance 0.45 --out tmp/rounded.glyphs

It writes the outlines to tmp/rounded.glyphs, and prints this report on standard error:

    arch: strays at most 0.340, 3 segments (was 2)
    frame: left unchanged
      line 13, near (1, 9): contour 1 would touch contour 2 (line 15)
    1 glyph normalized, 1 left unchanged

The arch gained a point at its top. The frame's left wall is too thin to round within 0.45 units, so
it was copied as it is. With the default tolerance it's normalized too, by moving its left edge from
0.6 to 0.

| Argument | Meaning |
|-|-|
| `FILE` | the glyphs to read, or `-` for standard input |
| `-o`, `--out FILE` | where to write the outlines, in place of standard output |
| `-t`, `--tolerance UNITS` | how far an outline may stray, to three decimal places (1 by default) |
| `--reach UNITS` | how far the search may go from a nearest grid point along each axis (2 by default, and 0 for no search) |
| `--kink DEGREES` | how far a smooth join may bend, from 0.1 to 30 in tenths (no limit by default) |
| `--allow-kinks` | with `--kink`, normalize a glyph even if some kinks can't be mended, and list them |
| `--gap UNITS` | add no point that's nearer than this to an end of its segment, from 0 to 50 in thousandths (0 by default) |

It exits with 0 if every glyph was normalized, 1 if some were left unchanged, 2 for bad input or
options, and 3 if the outlines couldn't be written.

It refuses an `--out` that's the file named as the input. Redirection by the shell isn't protected:
`gridnorm - -o FILE < FILE` replaces FILE, and `gridnorm FILE > FILE` empties it and exits with 0.

## What rounding may change
Contours that lay side by side never come out overlapping, however thin they are. A contour's holes
never come to fill it, unless they were drawn filling it to within 0.001 units. No part of a loop
changes sides. But these can happen within the tolerance, with no warning:
- **Joined strokes may come apart.** An overlap of a fraction of a unit, or a touch, can become a crack.
- **A pinched hole may open.** If it touches the outside at one point, it can come out as a notch.
- **A stroke with no area may gain a sliver of ink,** when its points no longer line up.
- **A hairline may close up** if its sides already met. So a thin frame keeps some ink, but may lose
  some of its sides, and a thin hole that's joined along an edge, or lies between two touches, may
  vanish.
- **A smooth join may get a kink,** unless you give `--kink`.

## Smooth joins
Rounding can put a kink in a join that was drawn smooth. With `--kink 2`, a join is smooth if it has a
curve on at least one side and was drawn with a bend of 2 degrees or less. So is a point that's added
at an extremum, except at a cusp. None may come out bending by more than that, so nearby grid points
are tried, and if none work the glyph is left unchanged. The report gives each glyph's largest bend:

    ramp: strays at most 0.207, 4 segments (was 4), kinks at most 1.0 degrees

With `--allow-kinks` too, every glyph that's normalized without `--kink` still is, with as many joins
mended as the search managed. The rest are listed under the glyph, which counts as normalized for the
exit code:

      line 4, near (38, 17): contour 1 kinks by 3.6 degrees
    1 glyph normalized (1 with kinks), 0 left unchanged

## Stubs
An extremum that's a unit or two from a drawn point leaves a stub of a curve between them. With
`--gap 3`, an extremum is near if it's less than 3 units from either end of its own segment, and the
curve isn't split there. Its points are rounded, or moved nearby, so that it no longer turns back.
If that can't be done everywhere in a glyph, the glyph comes out as it does without `--gap`. If it's
normalized then, the report says so, since it may have stubs:

    lip: strays at most 0.041, 4 segments (was 3)
      normalized without --gap

So a wider gap isn't always better. In DejaVu Serif at 1000 units and slanted by 12 degrees, 105 glyphs
gain a curve under 3 units long. With `--gap 3`, 104 lose them as cubics and 100 as quadratics. With
`--gap 50` fewer than 20 do, since most have a deep extremum that's near too.

`--allow-kinks` still only affects a glyph that would be refused. So one that only kinks with the gap
is normalized without it, and one that kinks either way keeps the gap.

## The format
A file has one command to a line, as in [example.glyphs](example.glyphs). Coordinates are absolute.

| Line | Meaning |
|-|-|
| `glyph NAME` | begins a glyph |
| `move X Y` | begins a contour |
| `line X Y` | a straight line |
| `quad CX CY X Y` | a quadratic curve |
| `cubic C1X C1Y C2X C2Y X Y` | a cubic curve |
| `close` | ends the contour, with a line back to its start if it needs one |
| `# …` | a comment |

Numbers run from -1000000 to 1000000, and are read to the nearest millionth.

## How it works
- **Deviation** is the farthest that any point of a new contour is from the old one, or the other
  way round. It's bounded over whole curves by their control points, and not by sampling, and is
  reported rounded up to a thousandth. Rounding error can add under 0.00001 units. A segment is only
  compared with its counterpart and the two beside that, so where several points crowd into one
  unit, the bound can be well above the true distance, and a tight tolerance can refuse a good glyph.
- **Direction** is the sign of a contour's exact area. A contour that encloses any area may not
  flatten or shrink to a point, even if its net area is zero, as a symmetric bow tie's is.
- **Loops.** Where a contour touches itself at a single point without crossing, it makes two loops.
  Each keeps its direction, some area and its side of the other, as a contour of its own would.
- **Crossings** are resolved to 0.0001 units. Outlines that come that close count as touching, and a
  crossing about that shallow can't be told from a touch, or from the sharp corner that it's next to.
  An old crossing may slide by at most two segments, so an outline whose segments are much shorter
  than a unit can be refused for a crossing that it always had. Any number of edges may cross at one
  point, which means within 0.01 units of each other. But crossings that are close together, and not
  at one point, may be taken for new ones. Then good points may be moved, or the glyph refused.
- **Regions** are checked once the outlines have no fault. Segments are cut where they meet, and a
  point beside each part shows which contours cover it. That finds overlaps, filled contours and parts
  of loops that have changed sides. An overlap is seen down to 0.00000005 units wide.
- **The search** mends one fault at a time, and tries up to 800 arrangements for each. It first moves
  level and upright runs of points together, and only then single points. On a long fault, it works
  on 32 segments at a time. Faults of regions come after the others, and a small one gets some 8,000
  arrangements. It isn't exhaustive, so it can miss a solution.
- **Kinks** are mended last, in the same two stages, with some 3,000 arrangements for each kink at each
  stage. A repair may move three segments on each side of the join, along with points that are level
  with theirs. It's only kept if it makes no other join kink, and breaks no other rule.

## Speed
These times are on four cores. The font is DejaVu Serif's 2,061 glyphs, at 1000 units and slanted by 12
degrees.

An ordinary font is quick. This one takes a fifth of a second with the default options or `--gap 3`,
and about half a second with `--kink 2`, which refuses 2 glyphs as cubics and 3 as quadratics. But
these are slow:
- **Tight tolerances.** As cubics, the font takes about 20 s at `-t 0.4` and 50 s at `-t 0.25`, and a
  larger font can take minutes. The time goes on searches that fail, so `--reach 0` takes about 2 s.
- **Tight limits on kinks.** With `--kink 0.1`, the font takes about 5 s as cubics and 20 s as
  quadratics.
- **Curves that touch or coincide.** A few hundred such glyphs can take over a minute, as 300 rings
  whose holes are filled exactly by discs do, or 500 glyphs of touching dots with `--kink 2`. A single
  tangle of curves that retrace each other can take many seconds.
- **Long faults.** One that runs along a thousand segments and can't be mended also takes many seconds.

## What's proved and what's only tested
The proofs hold for any glyph and any options. They're about runs that finish, and about the contours
as the program read them.

**These are proved.**
- Each glyph is written once, in order. A refused one has at least one reason, and is written from
  the input lines that were stored for it.
- The search keeps each point whole, and within `--reach` of its nearest grid point along each axis.
  Lines stay lines, quadratics stay quadratics and cubics stay cubics.
- A run that writes its outlines exits with 0 if every glyph was normalized, and with 1 if not.
- Nothing is written until the system has said that `--out` isn't the file named as the input.
- Adding `--gap`, or `--kink` with `--allow-kinks`, never makes a normalized glyph a refused one.
  `--gap` changes no outline in which it finds no near extremum, and `--kink` none in which it finds no
  kink. `--allow-kinks` only changes a glyph that would otherwise be refused.

**These are checked on every glyph.** It's proved that no glyph is normalized unless its outline passes
each check. The first is exact, and is proved to let nothing else through. That the others measure
correctly, and look everywhere that they should, is only tested.
- Its contours are all there, closed, running the same way round and on whole units, and no segment
  has an extremum between its ends.
- It strays by no more than the tolerance, or than the deviation that's reported.
- It has no new crossing or touch, and no contour has flattened or hopped over a neighbor.
- No loop has flipped, flattened or changed sides.
- No contours that lay side by side overlap, and no contour's holes have come to fill it.
- With `--kink`, each smooth join bends by no more than the limit, unless kinks are allowed and it's
  listed.

Those tests are examples, and random glyphs that plain, separate models judge. For overlaps and filled
contours, curves only have examples.

**Everything else is only tested,** including these.
- The input is read correctly, each line is stored with the right glyph, comments are kept, and the
  text reaches the `--out` file whole.
- Splitting a curve keeps its shape. Deviation and crossings are measured from the split curve.
- `--gap` finds just the near extrema, and puts no point at them.
- The search usually finds a solution, and a glyph that needs no change keeps its outline.
- The report's words and numbers are right.
- The program doesn't panic or search forever.

`stet prove --list-claims` lists the exact claims, and `stet test --scripts` runs the tests.
[NOTES.md](NOTES.md) has the finer rules.
