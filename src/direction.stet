// Which way a contour runs, from its exact signed area.
import ./enclosure
import ./extrema { derivative }
import ./outline { Axis, Contour, Controls, Point }

// With y pointing up.
pub type Direction =
  | clockwise
  | counterclockwise
  | balanced  // It encloses some area, but as much each way round, as a bow tie may.
  | flat      // It encloses none.

fn cross(a: Point, b: Point) -> i128 { i128(a.x) * b.y - i128(a.y) * b.x }

// Returns 60 times the signed area that a ray from the origin sweeps as it follows a segment. That
// factor makes it a whole number for each kind of segment.
pub fn swept_area(controls: Controls) -> i128 {
  match controls {
    [a, b] => 30 * cross(a, b)
    [a, b, c] => 20 * (cross(a, b) + cross(b, c)) + 10 * cross(a, c)
    else => cubic_area(controls[0], controls[1], controls[2], controls[3])
  }
}

fn cubic_area(a: Point, b: Point, c: Point, d: Point) -> i128 {
  18 * (cross(a, b) + cross(c, d)) + 9 * (cross(a, c) + cross(b, c) + cross(b, d)) + 3 * cross(a, d)
}

// The textbook point of a Bézier curve at the parameter t / (u + t), times (u + t)³.
spec fn position(controls: Controls, axis: Axis, u: Int, t: Int) -> Int {
  (a, b) = (controls[0].on(axis), controls[1].on(axis))
  if controls.size == 2 { return (a * u + b * t) * (u + t) * (u + t) }
  c = controls[2].on(axis)
  if controls.size == 3 { return (a * u * u + 2 * b * u * t + c * t * t) * (u + t) }
  a * u * u * u + 3 * b * u * u * t + 3 * c * u * t * t + controls[3].on(axis) * t * t * t
}

// x·y′ - y·x′ at the parameter quarters / 4, times 1,024. The swept area is half of its integral.
spec fn sweep_rate(controls: Controls, quarters: Int) -> Int {
  (u, t) = (4 - quarters, quarters)
  rate = position(controls, :x, u, t) * derivative(controls, :y, u, t)
    - position(controls, :y, u, t) * derivative(controls, :x, u, t)
  (controls.size - 1) * rate
}

// The formulas agree with that integral. Boole's rule gives it exactly, up to the fifth degree.
pub proof fn swept_area_is_the_integral(controls: Controls) {
  spec ends = sweep_rate(controls, 0) + sweep_rate(controls, 4)
  spec quarters = sweep_rate(controls, 1) + sweep_rate(controls, 3)
  spec boole = 7 * ends + 32 * quarters + 12 * sweep_rate(controls, 2)
  claim 2 * 90 * 1024 * swept_area(controls) == 60 * boole
}

// Drawing a segment backward sweeps the opposite area.
pub proof fn reversing_negates_area(a: Point, b: Point, c: Point, d: Point) {
  claim swept_area([a, b]) == -swept_area([b, a])
  claim swept_area([a, b, c]) == -swept_area([c, b, a])
  claim swept_area([a, b, c, d]) == -swept_area([d, c, b, a])
}

// Takes a closed path's net area. Its segments are only needed if that's zero.
pub fn of_path(area: i128, segments: fn() -> List<Controls>) -> Direction {
  if area > 0 { return :counterclockwise }
  if area < 0 { return :clockwise }
  if enclosure.has_area(segments()) { :balanced } else { :flat }
}

// 60 times the area that a contour encloses, which is negative if it runs clockwise.
pub spec fn signed_area(contour: Contour) -> Int {
  range_list(0, contour.segments.size).sum(index => swept_area(contour.controls(index)))
}

pub spec fn encloses_area(contour: Contour) -> Bool {
  signed_area(contour) != 0 or enclosure.has_area(contour.all_controls())
}

pub fn of(contour: Contour) -> Direction {
  claim (result == :counterclockwise) == (signed_area(contour) > 0)
  claim (result == :clockwise) == (signed_area(contour) < 0)
  claim (result == :flat) == not encloses_area(contour)

  var area: i128 = 0
  for index in 0..contour.segments.size { area += swept_area(contour.controls(index)) }
  of_path(area, () => contour.all_controls())
}

pub fn is_kept(before: Direction, after: Direction) -> Bool {
  match before {
    :clockwise | :counterclockwise => after == before
    :balanced => after != :flat
    :flat => true
  }
}
