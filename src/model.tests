// A slow, plain view of outlines as dense samples. It calls none of the program's geometry.
import ./outline { Contour, unit }

pub type Spot = (F64, F64)

const samples_per_curve = 64

// On curves of up to some 20 units, the lines between samples cut corners by up to this much.
pub const sampling_error = 0.003

fn controls_of(contour: Contour, index: Size) -> List<Spot> {
  segment = contour.segments[index]
  end = contour.segments[(index + 1) % contour.segments.size].start
  points = [segment.start] + segment.handles + [end]
  points.map(point => (F64(point.x) / F64(unit), F64(point.y) / F64(unit)))
}

pub fn spot_on(contour: Contour, index: Size, t: F64) -> Spot {
  de_casteljau(controls_of(contour, index), t)
}

// A position is the index of a segment plus a parameter, and wraps round the contour.
pub fn spot_at(contour: Contour, position: F64) -> Spot {
  index = position.floor().to_int() else panic("a position is finite")
  spot_on(contour, index.floor_mod(contour.segments.size), position - F64(index))
}

// Returns how many equal steps it takes for straight lines to stay within `error` of a segment.
pub fn steps_to_follow(contour: Contour, index: Size, error: F64) -> Size {
  controls = controls_of(contour, index)
  var bend = 0.0
  for i in 2..controls.size {
    bend = max(bend, 2.0 * distance(mix(controls[i - 2], controls[i], 0.5), controls[i - 1]))
  }

  1 + ((0.75 * bend / error).sqrt().to_int(0, 1 << 32) else panic("a curve is finite"))
}

// Returns points along a contour, ending with the first one again.
pub fn sample(contour: Contour) -> List<Spot> {
  var spots = List<Spot>()
  for index in 0..contour.segments.size {
    controls = controls_of(contour, index)
    steps = if controls.size == 2 { 4 } else { samples_per_curve }
    for step in 0..steps { spots.push(de_casteljau(controls, F64(step) / F64(steps))) }
  }

  spots.push(spots[0])
  spots.dedup()
  spots
}

fn de_casteljau(controls: [Spot], t: F64) -> Spot {
  if controls.size == 1 { return controls[0] }
  mix(de_casteljau(controls[..controls.size - 1], t), de_casteljau(controls[1..], t), t)
}

pub fn mix(a: Spot, b: Spot, t: F64) -> Spot { (a.0 + (b.0 - a.0) * t, a.1 + (b.1 - a.1) * t) }

pub fn turn(a: Spot, b: Spot, c: Spot) -> F64 {
  (b.0 - a.0) * (c.1 - a.1) - (b.1 - a.1) * (c.0 - a.0)
}

pub fn distance(a: Spot, b: Spot) -> F64 {
  ((a.0 - b.0) * (a.0 - b.0) + (a.1 - b.1) * (a.1 - b.1)).sqrt()
}

pub fn distance_to_line(spot: Spot, start: Spot, end: Spot) -> F64 {
  (dx, dy) = (end.0 - start.0, end.1 - start.1)
  (x, y) = (spot.0 - start.0, spot.1 - start.1)
  t = if start == end { 0.0 } else { ((x * dx + y * dy) / (dx * dx + dy * dy)).clamp(0.0, 1.0) }
  ((x - t * dx) * (x - t * dx) + (y - t * dy) * (y - t * dy)).sqrt()
}

// It may stop at any distance that's `enough` or less.
pub fn distance_to_path(spot: Spot, path: [Spot], enough: F64 = 0.0) -> F64 {
  var nearest = distance(spot, path[0])
  for i in 1..path.size {
    if nearest <= enough { break }
    nearest = min(nearest, distance_to_line(spot, path[i - 1], path[i]))
  }

  nearest
}

// Counts the turns that a closed path makes round a spot.
pub fn winding(path: [Spot], spot: Spot) -> Int {
  var turns = 0
  for i in 1..path.size {
    is_rising = path[i].1 > spot.1
    if (path[i - 1].1 > spot.1) == is_rising { continue }
    if (turn(path[i - 1], path[i], spot) > 0.0) == is_rising {
      turns += if is_rising { 1 } else { -1 }
    }
  }

  turns
}

pub fn sampled_area(contour: Contour) -> F64 {
  spots = sample(contour)
  var area = 0.0
  for i in 1..spots.size { area += turn((0.0, 0.0), spots[i - 1], spots[i]) / 2.0 }
  area
}

// How far the samples of one contour get from the other.
pub fn sampled_distance(from: Contour, to: Contour) -> F64 {
  path = sample(to)
  var farthest = 0.0
  for spot in sample(from) {
    farthest = max(farthest, distance_to_path(spot, path, farthest))
  }

  farthest
}

// Whether the contour winds round some spot that's more than `margin` from it. It looks on both
// sides of each sample.
pub fn surrounds_a_spot(contour: Contour, margin: F64) -> Bool {
  path = sample(contour)
  for i in 1..path.size {
    (start, end) = (path[i - 1], path[i])
    middle = mix(start, end, 0.5)
    for side in [-2.0, 2.0] {
      scale = side * margin / distance(start, end)
      spot = (middle.0 - scale * (end.1 - start.1), middle.1 + scale * (end.0 - start.0))
      if winding(path, spot) != 0 and distance_to_path(spot, path, margin) > margin { return true }
    }
  }

  false
}
