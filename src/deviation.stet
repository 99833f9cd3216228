// Bounds how far a curve strays from others, along its whole length and not just at samples.
//
// Each part of the curve is paired with a part of a target, between the points nearest to its two
// ends. Their `separation` bounds the distance for every point of the part, however poor the
// pairing is. Parts are halved until that bound is small enough, or is close to a distance that
// really occurs.
import ./curve { Curve, Vector }

// How far a bound may be above the true distance, in font units.
pub const precision = 0.0002

// No point is farther than `distance`, and the farthest one that was seen is `at`.
pub data Bound { distance: F64, at: Vector }

// When to stop improving a bound.
pub data Goal {
  enough: F64 = 0.0,       // Any bound up to this will do.
  slack: F64 = precision,  // Replaces `precision` once the distance is known to be above `enough`.
}

// A point on the curve, and the nearest one on a target.
data Sample { t: F64, target: Size, target_t: F64, distance: F64 }

data Probe {
  curve: Curve,
  targets: [Curve],
  goal: Goal,
  farthest_t: F64 = 0.0,
  farthest: F64 = 0.0,
}

fn Probe.sample(edit self, t: F64) -> Sample {
  point = @curve.at(t)
  var best = Sample { t, target: 0, target_t: 0.0, distance: F64.infinity() }
  for target, curve in @targets {
    if not curve.bounds().is_near(point.bounds(), best.distance) { continue }
    foot = curve.nearest(point)
    if foot.distance < best.distance {
      best = Sample { t, target, target_t: foot.t, distance: foot.distance }
    }
  }

  if best.distance > @farthest {
    @farthest = best.distance
    @farthest_t = t
  }

  best
}

// Returns an upper bound on the distance from any point between two samples to the targets.
fn Probe.paired_bound(self, from: Sample, to: Sample) -> F64 {
  part = @curve.part(from.t, to.t)
  (first, last) = (@targets[from.target], @targets[to.target])
  paired = if from.target == to.target {
    part.separation(first.part(from.target_t, to.target_t))
  } else {
    min(
      part.separation(first.part(from.target_t, first.nearest(part.d).t)),
      part.separation(last.part(last.nearest(part.a).t, to.target_t)),
    )
  }

  // Pairing it with a single point is what ends the halving where the nearest point jumps.
  min(paired, part.separation(first.part(from.target_t, from.target_t)))
}

fn Probe.bound_between(edit self, from: Sample, to: Sample) -> F64 {
  bound = @paired_bound(from, to)
  slack = if @farthest > @goal.enough { @goal.slack } else { precision }
  if bound <= max(@goal.enough, @farthest + slack) { return bound }
  middle = @sample((from.t + to.t) / 2.0)
  min(bound, max(@bound_between(from, middle), @bound_between(middle, to)))
}

// Bounds the distance from the points of `curve` to the nearest of `targets`. It's quickest with
// the likeliest target first.
pub fn farthest(curve: Curve, targets: [Curve], goal: Goal) -> Bound {
  require targets.size > 0

  var probe = Probe { curve, targets, goal }
  (start, end) = (probe.sample(0.0), probe.sample(1.0))
  distance = probe.bound_between(start, end)
  Bound { distance, at: curve.at(probe.farthest_t) }
}
