# gridnorm

Adds points at the extrema of font outlines and rounds all points to whole units, without flipping a
contour, exceeding a tolerance or creating a crossing. If the nearest grid points would do any of
those, it tries others nearby. If none work, it leaves the glyph unchanged and says where and why.

    stet build -o tmp/gridnorm
    tmp/gridnorm example.glyphs --tolerance 0.45 --out tmp/rounded.glyphs

The report goes to standard error:

    arch: strays at most 0.340, 3 segments (was 2)
    frame: left unchanged
      line 13, near (1, 9): contour 1 would touch contour 2 (line 15)
    1 glyph normalized, 1 left unchanged

With the default tolerance, `frame` is normalized too, by moving its left edge from 0.6 to 0.

| Argument | Meaning |
|-|-|
| `FILE` | the glyphs to read, or `-` for standard input |
| `-o`, `--out FILE` | where to write the outlines, in place of standard output |
| `-t`, `--tolerance UNITS` | how far an outline may stray, to three decimal places (1 by default) |
| `--reach UNITS` | how far the search may go from a nearest grid point along each axis (2 by default, and 0 for no search) |

It exits with 0 if every glyph was normalized, 1 if some were left unchanged, 2 for bad input or
options, and 3 if the outlines couldn't be written.

## The format
One command to a line, as in [example.glyphs](example.glyphs). Coordinates are absolute.

| Line | Meaning |
|-|-|
| `glyph NAME` | begins a glyph |
| `move X Y` | begins a contour |
| `line X Y` | a straight line |
| `quad CX CY X Y` | a quadratic curve |
| `cubic C1X C1Y C2X C2Y X Y` | a cubic curve |
| `close` | ends the contour, with a line back to its start if it needs one |
| `# …` | a comment |

Numbers run from -1000000 to 1000000, and are read to the nearest millionth.

## How it works
- **Deviation** is the farthest that any point of a new contour is from the old one, or the other
  way round. It's bounded over whole curves by their control points, and not by sampling, and is
  reported rounded up to a thousandth. Rounding error can add under 0.00001 units.
- **Direction** is the sign of a contour's exact area.
- **Crossings** are resolved to 0.0001 units. Outlines that come that close count as touching, and a
  crossing about that shallow can't be told from a touch, or from the sharp corner that it's next to.
- **The search** mends one fault at a time, and tries up to 800 arrangements for each. It first moves
  level and upright runs of points together, and only then single points. It isn't exhaustive, so it
  can miss a solution.

A font of 6,000 glyphs takes under a second. A tolerance so tight that thousands of glyphs fail
takes about half a minute.

## What's proved, checked and tested
**Proved**
- Each segment of a contour ends where the next begins, and the last where the first begins.
- The nearest grid value is whole, and at most half a unit away.
- The test for extrema misses none: a segment that passes never moves both ways along an axis.
- A glyph that's refused has at least one reason, and is written as the text that was kept for it.
- No outlines are written until the check that `--out` isn't the input has passed.

**Checked on every glyph,** with a proof that none is normalized without passing
- The contours are all there, with their directions, on whole units, and with no extremum between
  points. This is checked in exact arithmetic.
- No tolerance, crossing or nesting fault was found.

**Only tested**
- That those checks are right, apart from the one for extrema. The area, the deviation bound and
  the crossings are tested on examples, and against a plain sampled model on random glyphs.
- Splitting curves, the search, the report, and reading and writing the format, which includes
  keeping a glyph's text.
