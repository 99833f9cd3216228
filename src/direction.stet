// Which way a contour runs, from its exact signed area.
import ./outline { Contour, Controls, Point }

// With y pointing up. A contour is `neither` if its area is exactly zero.
pub type Direction = clockwise | counterclockwise | neither

fn cross(a: Point, b: Point) -> i128 { i128(a.x) * b.y - i128(a.y) * b.x }

// Returns 60 times the signed area that a ray from the origin sweeps as it follows a segment. That
// factor makes it a whole number for each kind of segment.
pub fn swept_area(controls: Controls) -> i128 {
  match controls {
    [a, b] => 30 * cross(a, b)
    [a, b, c] => 20 * (cross(a, b) + cross(b, c)) + 10 * cross(a, c)
    else => cubic_area(controls[0], controls[1], controls[2], controls[3])
  }
}

fn cubic_area(a: Point, b: Point, c: Point, d: Point) -> i128 {
  18 * (cross(a, b) + cross(c, d)) + 9 * (cross(a, c) + cross(b, c) + cross(b, d)) + 3 * cross(a, d)
}

// Drawing a segment backward sweeps the opposite area.
pub proof fn reversing_negates_area(a: Point, b: Point, c: Point, d: Point) {
  claim swept_area([a, b]) == -swept_area([b, a])
  claim swept_area([a, b, c]) == -swept_area([c, b, a])
  claim swept_area([a, b, c, d]) == -swept_area([d, c, b, a])
}

pub fn of_area(area: i128) -> Direction {
  if area > 0 { :counterclockwise } else if area < 0 { :clockwise } else { :neither }
}

pub fn of(contour: Contour) -> Direction {
  var area: i128 = 0
  for index in 0..contour.segments.size { area += swept_area(contour.controls(index)) }
  of_area(area)
}

pub fn is_kept(before: Direction, after: Direction) -> Bool {
  before == :neither or after == before
}
