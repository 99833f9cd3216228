// A slow, plain check of the spec's rules on dense samples. It calls none of the program's
// geometry.
import ./outline { Contour, unit }

type Spot = (F64, F64)

const samples_per_curve = 64

// Returns points along a contour, ending with the first one again.
fn sample(contour: Contour) -> List<Spot> {
  var spots = List<Spot>()
  for index, segment in contour.segments {
    end = contour.segments[(index + 1) % contour.segments.size].start
    var controls: List<Spot> = []
    for point in [segment.start] + segment.handles + [end] {
      controls.push((F64(point.x) / F64(unit), F64(point.y) / F64(unit)))
    }

    steps = if controls.size == 2 { 4 } else { samples_per_curve }
    for step in 0..steps { spots.push(de_casteljau(controls, F64(step) / F64(steps))) }
  }

  spots.push(spots[0])
  spots.dedup()
  spots
}

fn de_casteljau(controls: [Spot], t: F64) -> Spot {
  if controls.size == 1 { return controls[0] }
  (a, b) = (de_casteljau(controls[..controls.size - 1], t), de_casteljau(controls[1..], t))
  (a.0 + (b.0 - a.0) * t, a.1 + (b.1 - a.1) * t)
}

fn turn(a: Spot, b: Spot, c: Spot) -> F64 { (b.0 - a.0) * (c.1 - a.1) - (b.1 - a.1) * (c.0 - a.0) }

pub fn sampled_area(contour: Contour) -> F64 {
  spots = sample(contour)
  var area = 0.0
  for i in 1..spots.size { area += turn((0.0, 0.0), spots[i - 1], spots[i]) / 2.0 }
  area
}

// How far the samples of one contour get from the other.
pub fn sampled_distance(from: Contour, to: Contour) -> F64 {
  targets = sample(to)
  var farthest = 0.0
  for spot in sample(from) {
    var nearest = (targets[0].0 - spot.0).powi(2) + (targets[0].1 - spot.1).powi(2)
    for i in 1..targets.size {
      if nearest <= farthest { break }
      (dx, dy) = (targets[i].0 - targets[i - 1].0, targets[i].1 - targets[i - 1].1)
      (x, y) = (spot.0 - targets[i - 1].0, spot.1 - targets[i - 1].1)
      t = ((x * dx + y * dy) / (dx * dx + dy * dy)).clamp(0.0, 1.0)
      nearest = min(nearest, (x - t * dx) * (x - t * dx) + (y - t * dy) * (y - t * dy))
    }

    farthest = max(farthest, nearest)
  }

  farthest.sqrt()
}

fn straddles(a: Spot, b: Spot, c: Spot, d: Spot) -> Bool { turn(a, b, c) * turn(a, b, d) < -1e-18 }

// For a contour and itself, this counts each crossing twice.
pub fn sampled_crossings(first: Contour, second: Contour) -> Int {
  (a, b) = (sample(first), sample(second))
  var count = 0
  for i in 1..a.size {
    for j in 1..b.size {
      if straddles(a[i - 1], a[i], b[j - 1], b[j]) and straddles(b[j - 1], b[j], a[i - 1], a[i]) {
        count += 1
      }
    }
  }

  count
}
