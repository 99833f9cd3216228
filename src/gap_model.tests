// Normalizes random glyphs with a gap, and has the plain models judge the results. It finds their
// extrema by the schoolbook formula, and calls none of the program's code for that.
import ./conformance
import ./extrema
import ./font_units { Distance }
import ./model { distance, spot_on }
import ./normalizer { Limits, Normalized, normalize }
import ./outline { Axis, Contour }
import ./random_glyphs { Doodle, contour_of }

// Returns the parameters at which a curve turns back along one axis.
fn roots(values: [F64]) -> List<F64> {
  found: List<F64> = match values {
    [p, q, r] => [(p - q) / (p - 2.0 * q + r)]
    [p, q, r, s] => {
      (a, b, c) = (s - 3.0 * r + 3.0 * q - p, 2.0 * (r - 2.0 * q + p), q - p)
      root = (b * b - 4.0 * a * c).sqrt()
      if a == 0.0 { [-c / b] } else { [(-b - root) / (2.0 * a), (-b + root) / (2.0 * a)] }
    }
    else => []
  }

  found.filter(t => 0.0 < t < 1.0)
}

// Returns how far each extremum is from the nearer end of its segment.
fn clearances(contour: Contour) -> List<F64> {
  var found = List<F64>()
  for index, controls in contour.all_controls() {
    for t in Axis.all.flat_map(axis => roots(controls.map(point => F64(point.on(axis))))) {
      [start, spot, end] = [0.0, t, 1.0].map(at => spot_on(contour, index, at)) else panic("three")
      found.push(min(distance(spot, start), distance(spot, end)))
    }
  }

  found
}

type Hundredths = Int where 0 <= it <= 400

test "points are added at just the extrema that aren't near" (seed: u32, hundredths: Hundredths) {
  (gap, units) = (Distance.units(10 * hundredths), F64(hundredths) / 100.0)
  for contour in random_glyphs.assorted(seed) {
    far = clearances(contour).count(clearance => clearance >= units)
    expect extrema.split(contour, gap).origins.size == contour.segments.size + far
    expect extrema.has_near_extremum(contour, gap) == (far < clearances(contour).size)
  }
}

// Compares a glyph's outcomes with and without a gap.
fn check(drawn: [Contour], limits: Limits) {
  (spaced, plain) = (normalize(drawn, limits), normalize(drawn, Limits { ..limits, gap: 0 }))
  if not drawn.any(contour => extrema.has_near_extremum(contour, limits.gap)) {
    expect spaced == plain
    return
  }

  match spaced {
    :refused(_) => expect spaced == plain
    :normalized(done) if done.ignores_gap => {
      expect plain == :normalized(Normalized { ..done, ignores_gap: false })
    }
    :normalized(done) => {
      for i, contour in done.contours {
        expect contour.segments.size <= extrema.split(drawn[i], limits.gap).origins.size
      }

      conformance.check_outcome(drawn, spaced, limits)
    }
  }
}

test "a gap costs no glyph and no other rule" (
  seed: u32,
  hundredths: Hundredths,
  is_searched: Bool,
) {
  set_time_limit(120s)
  gap = Distance.units(10 * hundredths)
  check(random_glyphs.assorted(seed), Limits {
    tolerance: 1,
    reach: if is_searched { 2 } else { 0 },
    gap,
  })
}

test "a gap costs a degenerate glyph no rule" (first: Doodle, second: Doodle, gap: Hundredths) {
  set_time_limit(120s)
  drawn = [contour_of(first), contour_of(second)]
  check(drawn, Limits { tolerance: 1, reach: 2, gap: Distance.units(10 * gap) })
}
