// Floating-point Bézier curves, in font units.
import ./outline { Controls, Coordinate, Point, unit }

pub data Vector { x: F64, y: F64 }

pub fn Vector.of(point: Point) -> Vector {
  Vector { x: F64(point.x) / F64(unit), y: F64(point.y) / F64(unit) }
}

fn nearest_coordinate(units: F64) -> Coordinate {
  millionths = (units * F64(unit)).round().to_int() else panic("a coordinate is finite")
  Coordinate.of(millionths) else panic("a curve stays within the range of its control points")
}

// Rounds to the nearest millionth.
pub fn Vector.to_point(self) -> Point {
  Point { x: nearest_coordinate(@x), y: nearest_coordinate(@y) }
}

pub fn Vector.mix(self, other: Vector, t: F64) -> Vector {
  Vector { x: @x + (other.x - @x) * t, y: @y + (other.y - @y) * t }
}

// The polar form of a Bézier curve, which takes one parameter for each degree. With `from` for some
// of them and `to` for the rest, it gives a control point of the curve's part from `from` to `to`.
fn blossom(points: [Vector], parameters: [F64]) -> Vector {
  var row = [points[0]; 4]
  for i, point in points { row[i] = point }
  for level, t in parameters {
    for i in 0..points.size - 1 - level { row[i] = row[i].mix(row[i + 1], t) }
  }

  row[0]
}

// Returns the control points of the part of a segment between two parameters, in the same degree.
pub fn controls_between(controls: Controls, from: F64, to: F64) -> List<Point> {
  points = controls.map(point => Vector.of(point))
  List.filled_by(points.size, i => {
    blossom(points, List.filled_by(points.size - 1, k => if k < i { to } else { from })).to_point()
  })
}
