// Normalizes glyphs that have near extrema.
import ./drawing { draw }
import ./normalizer { Limits, Normalized, normalize }
import ./outline { Contour }

const wide = Limits { tolerance: 1, reach: 2, gap: 30 }

// Returns the outline of a glyph that's normalized with its gap.
fn spaced(commands: Str, limits: Limits = wide) -> List<Contour> {
  outcome = normalize(draw(commands), limits)
  :normalized(done) = outcome else panic("refused: {outcome}")
  expect not done.ignores_gap
  done.contours
}

fn falls_back(commands: Str, limits: Limits = wide) -> Bool {
  :normalized(plain) =
    normalize(draw(commands), Limits { ..limits, gap: 0 }) else panic("it's refused without a gap")
  normalize(draw(commands), limits) == :normalized(Normalized { ..plain, ignores_gap: true })
}

test "a handle moves to round a near extremum away, if it's in reach" {
  drawing = "move 0 0; cubic 60 -1.6 100 20 100 60; line 0 60; close"
  expect spaced(drawing, Limits { ..wide, tolerance: 0.9 }) == draw(drawing.replace("-1.6", "0"))
  expect falls_back(drawing, Limits { ..wide, reach: 0 })
}

test "a near extremum that takes three moves is rounded away" {
  expect spaced("move 0.82 0.8; cubic 30.21 -1.94 89.52 22.5 100 60; line 0 200; close")
    == draw("move 1 0; cubic 30 0 90 23 100 60; line 0 200; close")
}

test "a handle moves the whole way, if meeting it halfway would stray too far" {
  expect spaced("move 0.03 0.22; cubic 48.16 -2.44 97.96 38.4 100.34 60.84; line 0 200; close")
    == draw("move 0 0; cubic 48 0 98 38 100 61; line 0 200; close")
}

test "a near extremum that can't be rounded away gets its point, as do the glyph's others" {
  // Leaving the deep one would be within any tolerance, but it would be an extremum with no point.
  shallow = "move 0 100; cubic 60 99.6 100 120 100 160; line 0 160; close"
  expect falls_back("{shallow}; move 0 0; quad 10 -20 90 80; line 0 80; close")
}

test "a loop that would lie within one piece isn't lost" {
  // One is a whole curve, and the other ends midway along its curve. Each is small enough to
  // straighten out within the tolerance.
  drawing = each(
    "move 0 0; line 0 -50; line 100 -50; line 100 10; line 0 0; cubic 1.8 -0.4 0.4 -1.8 0 0; close",
    "move -20 0; line -0.7 0; cubic 1.4 0 0.42 -0.84 0.36 -0.12; line -20 -30; close",
  )
  expect falls_back(drawing, Limits { ..wide, tolerance: 2 })
}

test "a loop of several pieces is kept along with the gap" {
  drawing = "move 0 0; line 0 -50; line 100 -50; line 100 10; line 0 0; line 40 -9; quad 40.4 -20 20 -30; close"
  expect spaced(drawing) == draw(drawing.replace("40.4", "40"))
}
