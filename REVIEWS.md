# Reviews

## 2027-01-07, at 9cb0051
Each input below is one glyph, with `;` for a line break. The options are the defaults unless given.

### What I tried
- A dozen DejaVu fonts, scaled and slanted, with and without `--gap` and `--kink`. On some of them,
  checkers of my own compared distances, ink, bends, level lines and where curves are split. They
  found no broken rule.
- About 80,000 small random glyphs with shared points, shared edges and spikes. These gave bug 1, and
  no panic. A few tangles of curves that retrace each other ran past my limit of 8 s each.
- Traced outlines, contours drawn twice, the largest coordinates, and the output fed back in.
- Odd numbers, options and line ends, a file cut short, a full disk, and an `--out` that's linked to
  the input.

### Bugs
1. **A thin contour can land on top of a neighbor that it only touched.**
   - Input: `move 0 0; line 200 0; line 400 0.6; close; move 0 0; line 200 0.4; line 400 1.4; close`.
     These are two slivers side by side, which meet only at (0, 0).
   - Right answer: they still don't overlap, or the glyph is refused. NOTES.md lets the wedge between
     them close up, but lets no contour get to the other side of a neighbor.
   - What it did: both come out as `move 0 0; line 200 0; line 400 1; close`, with exit code 0. The
     second one's lower edge has passed through the first one's upper edge. If the second is drawn
     the other way round, they cancel out and the glyph has no ink.
2. **Part of a loop can end up on the other side of the rest.** NOTES.md asks about this one.
   - Input: `move 20.32 0.44; line 0.32 1; line 6.57 0.76; line 2.45 0.83; line 6.82 0.14;
     line 0.32 1; line 0 -20; line -20 -20; line -20 20; line 20 20; close`. The loop is all below
     the first line.
   - Right answer: it stays below, or the glyph is refused. NOTES.md says that a loop stays on its
     side of the rest, and that no contour doubles back along itself where it didn't.
   - What it did: it wrote `move 20 0; line 1 1; line 7 1; line 1 1; line 7 0; …`, with exit code 0.
     That has a new spike of no width, 6 units long, above the first line. The spike adds no ink.
3. **A tight tolerance takes minutes.**
   - Input: all 3,468 glyphs of DejaVu Serif that have outlines, as cubics, at 1000 units and slanted
     by 12 degrees, with `-t 0.25` or `-t 0`.
   - Right answer: "about half a minute" when thousands of glyphs fail, by README.md.
   - What it did: on four cores, `-t 0.25` took 95 s to normalize 19 glyphs, and `-t 0` took 169 s to
     normalize none. With `--reach 0`, `-t 0.25` normalizes 14 in 4 s.
4. **The output can have CR LF line ends.** This is minor.
   - Input: lines that end with CR CR LF, as when a file has been converted to CR LF twice.
   - Right answer: LF line ends or a syntax error, by NOTES.md.
   - What it did: the `glyph` line ends with CR LF and the commands with LF, with exit code 0.

### For the owner to decide
README.md or NOTES.md allows each of these, and I saw each. The first four give no warning.
- **May a glyph lose all of its ink?** A hairline may close up if its sides met at one point. So in
  `move 0 0; line 300 0; line 300 300; line 0 300; close; move 0 0; line 0.4 299.6;
  line 299.6 299.6; line 299.6 0.4; close`, the hole grows to fill the frame, which comes out blank.
  If the hole starts at (0.4, 0.4), the search keeps the frame.
- **May joined strokes come apart?** An old crossing may disappear. In `move 0 0; line 100 0;
  line 240 700; line 140 700; close; move 160.5 303; line 400 303; line 400 383; line 176.5 383;
  close`, the bar overlaps the stem by 0.1 units. It comes out with a crack of 0.4 between them.
- **May a hole open, or close up?** In `move 0 0; line 60 0; line 60 60; line 0 60; line 11.4 23.8;
  line 20 50; line 50 50; line 50 10; line 30 30; line 0 20; close`, the pinch parts, and a hole 40
  units tall becomes a notch. A hole 80 by 0.3 units that's joined along an edge closes up.
- **Should `gridnorm FILE > FILE` fail?** The shell empties FILE, and then the program reports 0 glyphs
  and exits with 0, so a script would go on.
- **Should a good glyph be refused for its short segments?** With `-t 0.1`, `move 0 0; line 10 0;
  line 10.1 0; line 10.2 0; line 10.3 0; line 10.4 0; line 20 0; line 20 20; close` is said to stray up
  to 0.600, though its nearest points don't stray at all. Two overlapping circles whose segments are
  0.3 units long are refused for a touch.
- **A stub or a kink?** This is the first question in NOTES.md. In the font of bug 3, 1 glyph is
  normalized without its gap with `--gap 3`, and 6 are with `--gap 3 --kink 2 --allow-kinks`.
