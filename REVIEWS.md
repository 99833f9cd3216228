# Reviews

## 2027-01-07, at 9cb0051
Each input below is one glyph, with `;` for a line break. The options are the defaults unless given.

### What I tried
- A dozen DejaVu fonts, scaled and slanted, with and without `--gap` and `--kink`. On some of them,
  checkers of my own compared distances, ink, bends, level lines and where curves are split. They
  found no broken rule.
- About 80,000 small random glyphs with shared points, shared edges and spikes. These gave bug 1, and
  no panic. A few tangles of curves that retrace each other ran past my limit of 8 s each.
- Traced outlines, contours drawn twice, the largest coordinates, and the output fed back in.
- Odd numbers, options and line ends, a file cut short, a full disk, and an `--out` that's linked to
  the input.

### Bugs
1. **A thin contour can land on top of a neighbor that it only touched.**
   - Input: `move 0 0; line 200 0; line 400 0.6; close; move 0 0; line 200 0.4; line 400 1.4; close`.
     These are two slivers side by side, which meet only at (0, 0).
   - Right answer: they still don't overlap, or the glyph is refused. NOTES.md lets the wedge between
     them close up, but lets no contour get to the other side of a neighbor.
   - What it did: both come out as `move 0 0; line 200 0; line 400 1; close`, with exit code 0. The
     second one's lower edge has passed through the first one's upper edge. If the second is drawn
     the other way round, they cancel out and the glyph has no ink.
2. **Part of a loop can end up on the other side of the rest.** NOTES.md asks about this one.
   - Input: `move 20.32 0.44; line 0.32 1; line 6.57 0.76; line 2.45 0.83; line 6.82 0.14;
     line 0.32 1; line 0 -20; line -20 -20; line -20 20; line 20 20; close`. The loop is all below
     the first line.
   - Right answer: it stays below, or the glyph is refused. NOTES.md says that a loop stays on its
     side of the rest, and that no contour doubles back along itself where it didn't.
   - What it did: it wrote `move 20 0; line 1 1; line 7 1; line 1 1; line 7 0; …`, with exit code 0.
     That has a new spike of no width, 6 units long, above the first line. The spike adds no ink.
3. **A tight tolerance takes minutes.**
   - Input: all 3,468 glyphs of DejaVu Serif that have outlines, as cubics, at 1000 units and slanted
     by 12 degrees, with `-t 0.25` or `-t 0`.
   - Right answer: "about half a minute" when thousands of glyphs fail, by README.md.
   - What it did: on four cores, `-t 0.25` took 95 s to normalize 19 glyphs, and `-t 0` took 169 s to
     normalize none. With `--reach 0`, `-t 0.25` normalizes 14 in 4 s.
4. **The output can have CR LF line ends.** This is minor.
   - Input: lines that end with CR CR LF, as when a file has been converted to CR LF twice.
   - Right answer: LF line ends or a syntax error, by NOTES.md.
   - What it did: the `glyph` line ends with CR LF and the commands with LF, with exit code 0.

### For the owner to decide
README.md or NOTES.md allows each of these, and I saw each. The first four give no warning.
- **May a glyph lose all of its ink?** A hairline may close up if its sides met at one point. So in
  `move 0 0; line 300 0; line 300 300; line 0 300; close; move 0 0; line 0.4 299.6;
  line 299.6 299.6; line 299.6 0.4; close`, the hole grows to fill the frame, which comes out blank.
  If the hole starts at (0.4, 0.4), the search keeps the frame.
- **May joined strokes come apart?** An old crossing may disappear. In `move 0 0; line 100 0;
  line 240 700; line 140 700; close; move 160.5 303; line 400 303; line 400 383; line 176.5 383;
  close`, the bar overlaps the stem by 0.1 units. It comes out with a crack of 0.4 between them.
- **May a hole open, or close up?** In `move 0 0; line 60 0; line 60 60; line 0 60; line 11.4 23.8;
  line 20 50; line 50 50; line 50 10; line 30 30; line 0 20; close`, the pinch parts, and a hole 40
  units tall becomes a notch. A hole 80 by 0.3 units that's joined along an edge closes up.
- **Should `gridnorm FILE > FILE` fail?** The shell empties FILE, and then the program reports 0 glyphs
  and exits with 0, so a script would go on.
- **Should a good glyph be refused for its short segments?** With `-t 0.1`, `move 0 0; line 10 0;
  line 10.1 0; line 10.2 0; line 10.3 0; line 10.4 0; line 20 0; line 20 20; close` is said to stray up
  to 0.600, though its nearest points don't stray at all. Two overlapping circles whose segments are
  0.3 units long are refused for a touch.
- **A stub or a kink?** This is the first question in NOTES.md. In the font of bug 3, 1 glyph is
  normalized without its gap with `--gap 3`, and 6 are with `--gap 3 --kink 2 --allow-kinks`.

## 2027-01-07, at 1f4a3f8
A second review of the same code, so the bugs above are still there. Inputs are written as above.

### What I tried
- About 250,000 glyphs that were already whole and lacked no extremum, which should come out as they
  went in. These gave bug 2.
- 30,000 small random glyphs with `--reach 0`, and each again reversed, restarted, reordered,
  transposed and moved far away. The last two changed no verdict. The others changed under 1%, and
  those that I read were over crossings that crowd together.
- Smooth joins beside short segments, which gave bug 1.
- Pixel, brick and dot fonts, shadows, shared curves, and DejaVu Serif with its corners opened into
  overlaps. Here I only looked at refusals and times, which gave bug 3.
- Pipes, devices, links, closed streams, odd file names and the largest options. I found nothing.

### Bugs
1. **`--kink` can hide a kink and not mend it, and then reports none.**
   - Input: `move 0 0; line 36.8 16.46; line 38 17; quad 45.6 20.4 49 42; line 0 42; close`, with
     `--kink 2`. It's `ramp` from examples.jsonl, with one more point on its first line.
   - Right answer: the join at (38, 17) is drawn smooth, so by README.md it bends by 2 degrees at most
     or the glyph is refused. Without the extra point, `quad 45 20 49 42` mends it.
   - What it did: it wrote `move 0 0; line 38 17; quad 46 20 49 42; …`, which bends there by 3.6
     degrees, and said `kinks at most 0.0 degrees`, with exit code 0. `move 0 0; line 87.44 6.34;
     line 88.45 6.41; quad 91.06 6.6 98 32; line -20 32; close` bends by 14.5, with the same words.
   - NOTES.md says that a dropped segment's joins are smooth only if both were. But these short lines
     don't round to nothing, and are kept without `--kink`. I saw lines of up to 2.4 units removed.
2. **A glyph that needs no change can be refused for a crossing that it was drawn with.**
   - Input: `move 300 0; line -300 0; line -200 -200; line 200 200; line 0 300; line 0 -300;
     line 200 -200; line -200 200; close`. It's a pinwheel whose four long edges cross at the center.
   - Right answer: the same outline, straying 0.000. It's all lines on whole units, so nothing is new.
   - What it did: `left unchanged`, `near (0, 0): contour 1 would cross itself`, and exit code 1, even
     with `-t 5 --reach 5`. It passes if it starts at (200, 200) or (0, 300). All 900 pinwheels of
     four to six blades that I tried were refused.
   - Three edges can be enough, and the search may then move good points. In `move 400 100;
     line 200 400; line 100 400; line 400 200; line 100 100; line 400 400; close`, it moves three by a
     unit each.
3. **Curves that touch take over a minute for a few hundred glyphs.** README.md gives under a second
   for 6,000 glyphs, and only warns of tight limits and of faults along a thousand segments. The
   times are on four cores, and each circle is four cubics.
   - Input: 300 rings about (350, 350), slanted by 12 degrees and 60 units thick, with holes of radius
     200 to 300. A disc fills each hole exactly, and has one more point, 0.4 of the way along a curve.
   - What it did: it took 65 s, and refused 17. Without the extra point it takes 3 s.
   - Input: 500 glyphs of touching dots, on a random half of a 5 by 7 grid that's 1000 units tall and
     turned by 7 degrees, with `--kink 2`.
   - What it did: it took 94 s, and refused none. Without `--kink` it takes 5 s.
4. **A line that begins with a CR is accepted.** This is minor, and is close to bug 4 above.
   - Input: `glyph a`, and then a contour with a CR just ahead of its `move`.
   - Right answer: by NOTES.md, a line that goes on after a CR is a syntax error.
   - What it did: it normalized the glyph, with exit code 0.

### For the owner to decide
The notes allow both of these, and neither gives a warning.
- **Should a join stay smooth when a straight stub beside it rounds away?** With `line 37.8 16.91` in
  bug 1, the short line does round to nothing, so NOTES.md stops counting the join. It bends by 3.6
  degrees and the report says 0.0, though both of the joins that became one were drawn straight.
- **May a stroke with no area gain ink?** `move 0 0; line 500 50.4; line 1000 100.8; close` encloses
  nothing. It comes out as a sliver that's 1000 units long and half a unit thick.
