// Tells exactly whether a closed path encloses any area, even if its net area is zero.
//
// It encloses none if it retraces every step, though it may be cut into other segments on the way
// back. Then at each point, as many segments arrive along each line or curve as leave along it.
import ./outline { Axis, Controls, Point }

// A vector, as a whole multiple of the shortest step along its line. Zero has the step (0, 0).
data Multiple { step: (Int, Int), count: i128 }

fn Multiple.of(x: Int, y: Int) -> Multiple {
  count = if (x, y) < (0, 0) { -x.gcd(y) } else { x.gcd(y) }
  Multiple { step: if count == 0 { (0, 0) } else { (x / count, y / count) }, count }
}

// The weighted sum of a segment's first few control points.
fn difference(controls: Controls, weights: [Int]) -> Multiple {
  var x = 0, y = 0
  for i, weight in weights {
    x += weight * controls[i].x
    y += weight * controls[i].y
  }

  Multiple.of(x, y)
}

// A fraction in its lowest terms, or none if either of its numbers is zero.
type Ratio = (i128, i128)?

fn ratio(top: i128, bottom: i128) -> Ratio {
  if top == 0 or bottom == 0 { return none }

  // The divisor ends up with the sign of `bottom`.
  var divisor = bottom, rest = top.floor_mod(bottom)
  while rest != 0 { (divisor, rest) = (rest, divisor.floor_mod(rest)) }
  (top / divisor, bottom / divisor)
}

// An endless line or curve through some point. It's the same for each segment that runs along it
// from that point, whatever the segment's kind, length and direction.
type Track = straight((Int, Int)) | curved(steps: List<(Int, Int)>, ratios: List<Ratio>)

// Returns the track through a segment's first point, or none if the segment is just that point.
//
// From there, the segment is a·t + b·t² + c·t³. Any other on its track has λt in place of t, which
// changes neither the steps of a, b and c, nor the ratios a² : b, a³ : c and b³ : c².
fn track_of(controls: Controls) -> Track? {
  // These leave out the binomial coefficients, which are the same for every cubic.
  a = difference(controls, [-1, 1])
  b = if controls.size > 2 { difference(controls, [1, -2, 1]) } else { Multiple.of(0, 0) }
  c = if controls.size > 3 { difference(controls, [-1, 3, -3, 1]) } else { Multiple.of(0, 0) }
  steps: List<(Int, Int)> = [a.step, b.step, c.step]
  lead = try steps.first_where(step => step != (0, 0))
  if steps.all(step => step == lead or step == (0, 0)) { return :straight(lead) }

  // A parabola can be a quadratic or a cubic, so its ratio needs them: 2² : 1 or 3² : 3.
  scale = if controls.size == 3 { 4 } else { 3 }
  :curved(steps, [
    ratio(scale * a.count * a.count, b.count),
    ratio(a.count * a.count * a.count, c.count),
    ratio(b.count * b.count * b.count, c.count * c.count),
  ])
}

// Takes the segments of a closed path, in any order.
pub fn has_area(segments: [Controls]) -> Bool {
  var balances = Map<(Point, Track), Int>()
  for controls in segments {
    leaving = track_of(controls) else continue
    arriving = track_of(controls.reversed()) else panic("the segment has some length")
    balances.get_or_insert((controls[0], leaving), 0) += 1
    balances.get_or_insert((controls[controls.size - 1], arriving), 0) -= 1
  }

  balances.any((_, balance) => balance != 0)
}
