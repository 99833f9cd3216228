// Measures how far a rounded glyph strays from its original, and holds it to the tolerance.
part of rules

import ../curve { Curve }
import ../deviation { Bound, Goal }

// A bound that's above a thousandth by less than this is floating-point noise. Without it, a point
// that moves by exactly the tolerance could be refused.
const noise = 1e-6

fn round_up(distance: F64) -> Distance {
  // No two points of a glyph are anywhere near this far apart.
  claim if 0.0 <= distance <= 1e7 { distance - 0.000002 <= in_units(result) <= distance + 0.001 }

  Distance.units(((distance - noise) * 1000.0).ceil().to_int() else panic("a bound is finite"))
}

// A piece's ends may slide along the outline, so it's also compared with the pieces on each side.
fn curves_around(figure: Figure, piece: Size) -> [Curve; 3] {
  (before, after) = (figure.along(piece, -1), figure.along(piece, 1))
  [figure.pieces[piece].curve, figure.pieces[before].curve, figure.pieces[after].curve]
}

// Bounds the distance in both directions, from the rounded piece to the original outline and from
// the original piece to the rounded outline.
fn Rules.piece_deviation(self, rounded: Figure, piece: Size, goal: Goal) -> Bound {
  (before, after) = (@original.pieces[piece].curve, rounded.pieces[piece].curve)
  separation = before.separation(after)
  if separation <= goal.enough { return Bound { distance: separation, at: before.a } }
  outward = deviation.farthest(after, curves_around(@original, piece), goal)
  inward = deviation.farthest(before, curves_around(rounded, piece), goal)
  worse = if outward.distance > inward.distance { outward } else { inward }
  Bound { ..worse, distance: min(worse.distance, separation) }
}

// A bound that's only refined until it's clear whether the piece is within the tolerance.
fn Rules.rough_bound(self, rounded: Figure, piece: Size) -> Bound {
  @piece_deviation(rounded, piece, Goal {
    enough: in_units(@tolerance) + noise / 2.0,
    slack: 0.005,
  })
}

pub fn Rules.tolerance_fault(self, rounded: Figure, piece: Size) -> Fault? {
  claim (result is none) == (round_up(@rough_bound(rounded, piece).distance) <= @tolerance)

  bound = @rough_bound(rounded, piece)
  distance = round_up(bound.distance)
  if distance <= @tolerance { return none }
  Fault { reason: :too_far(distance), piece, at: bound.at, pieces: [piece] }
}

// Bounds how far a glyph strays, whether or not that's within the tolerance.
pub fn Rules.deviation(self, rounded: Figure) -> Distance {
  // It covers a bound that was worked out for each piece.
  claim every piece in 0..rounded.pieces.size {
    any goal: Goal {
      round_up(@piece_deviation(rounded, piece, goal).distance) <= result
    }
  }

  claim if every piece in 0..rounded.pieces.size { @tolerance_fault(rounded, piece) is none } {
    result <= max(@tolerance, 0)
  }

  var worst: Distance = 0
  for piece in 0..rounded.pieces.size {
    var bound =
      round_up(@piece_deviation(rounded, piece, Goal { enough: in_units(worst) }).distance)

    // Both are bounds, and the one that the tolerance was checked by may be tighter by a hair.
    if bound > @tolerance {
      bound = min(bound, round_up(@rough_bound(rounded, piece).distance))
    }

    worst = max(worst, bound)
  }

  worst
}
