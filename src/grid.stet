// Rounds to whole font units.
import ./figure { Figure }
import ./outline { Coordinate, Point, unit }

// Halves always go up, even below zero, so that a stem keeps its width wherever it stands.
pub fn nearest(value: Coordinate) -> Coordinate {
  claim result % unit == 0
  claim -unit / 2 < result - value <= unit / 2

  (value + unit / 2).floor_div(unit) * unit
}

pub fn nearest_point(point: Point) -> Point { Point { x: nearest(point.x), y: nearest(point.y) } }

pub fn nearest_figure(original: Figure) -> Figure {
  var rounded = original
  for piece in 0..original.pieces.size {
    for id in original.point_ids(piece) { rounded.move(id, nearest_point(original.point(id))) }
  }

  rounded
}

pub fn has(point: Point) -> Bool { point.x % unit == 0 and point.y % unit == 0 }

test nearest {
  499_999  => 0
  500_000  => 1_000_000
  -500_000 => 0
  -500_001 => -1_000_000
}
