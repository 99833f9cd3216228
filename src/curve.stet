// Floating-point Bézier curves, in font units.
import ./outline { Controls, Coordinate, Point, unit }

pub data Vector { x: F64, y: F64 }

pub fn Vector.of(point: Point) -> Vector {
  Vector { x: F64(point.x) / F64(unit), y: F64(point.y) / F64(unit) }
}

fn nearest_coordinate(units: F64) -> Coordinate {
  millionths = (units * F64(unit)).round().to_int() else panic("a coordinate is finite")
  Coordinate.of(millionths) else panic("a curve stays within the range of its control points")
}

// Rounds to the nearest millionth.
pub fn Vector.to_point(self) -> Point {
  Point { x: nearest_coordinate(@x), y: nearest_coordinate(@y) }
}

pub fn Vector.mix(self, other: Vector, t: F64) -> Vector {
  Vector { x: @x + (other.x - @x) * t, y: @y + (other.y - @y) * t }
}

pub fn Vector.minus(self, other: Vector) -> Vector { Vector { x: @x - other.x, y: @y - other.y } }

pub fn Vector.dot(self, other: Vector) -> F64 { @x * other.x + @y * other.y }

pub fn Vector.distance(self, other: Vector) -> F64 {
  offset = @minus(other)
  offset.dot(offset).sqrt()
}

// The distance to the nearest point of the straight segment from `start` to `end`.
pub fn Vector.distance_to_line(self, start: Vector, end: Vector) -> F64 {
  if start == end { return @distance(start) }
  along = end.minus(start)
  @distance(start.mix(end, (@minus(start).dot(along) / along.dot(along)).clamp(0.0, 1.0)))
}

// The polar form of a Bézier curve, which takes one parameter for each degree. With `from` for some
// of them and `to` for the rest, it gives a control point of the curve's part from `from` to `to`.
fn blossom(points: [Vector], parameters: [F64]) -> Vector {
  var row = [points[0]; 4]
  for i, point in points { row[i] = point }
  for level, t in parameters {
    for i in 0..points.size - 1 - level { row[i] = row[i].mix(row[i + 1], t) }
  }

  row[0]
}

// Returns the control points of the part of a segment between two parameters, in the same degree.
pub fn controls_between(controls: Controls, from: F64, to: F64) -> List<Point> {
  points = controls.map(point => Vector.of(point))
  List.filled_by(points.size, i => {
    blossom(points, List.filled_by(points.size - 1, k => if k < i { to } else { from })).to_point()
  })
}

// Any segment, as the cubic curve that passes through the same points at the same parameters.
pub data Curve { a: Vector, b: Vector, c: Vector, d: Vector }

pub fn Curve.of(controls: Controls) -> Curve {
  a = Vector.of(controls[0])
  d = Vector.of(controls[controls.size - 1])
  second = Vector.of(controls[1])
  next_to_last = Vector.of(controls[controls.size - 2])
  share = F64(controls.size - 1) / 3.0
  Curve { a, b: a.mix(second, share), c: d.mix(next_to_last, share), d }
}

// `blossom` for a cubic, without the loops, since most of the program's time is spent here.
fn Curve.blossom(self, r: F64, s: F64, t: F64) -> Vector {
  middle = @b.mix(@c, r)
  @a.mix(@b, r).mix(middle, s).mix(middle.mix(@c.mix(@d, r), s), t)
}

pub fn Curve.at(self, t: F64) -> Vector { @blossom(t, t, t) }

// Returns the point that's `offset` to the left of the curve. A cusp has no left, and returns
// itself.
pub fn Curve.beside(self, t: F64, offset: F64) -> Vector {
  (point, behind, ahead) = (@at(t), @blossom(t, t, 0.0), @blossom(t, t, 1.0))
  if behind == ahead { return point }
  scale = offset / behind.distance(ahead)
  Vector { x: point.x - scale * (ahead.y - behind.y), y: point.y + scale * (ahead.x - behind.x) }
}

// The part runs backward if `to` is less than `from`.
pub fn Curve.part(self, from: F64, to: F64) -> Curve {
  Curve { a: @at(from), b: @blossom(from, from, to), c: @blossom(from, to, to), d: @at(to) }
}

// Returns an upper bound on the distance between the two curves at any one parameter. Their
// difference is a Bézier curve too, so it stays within the hull of its control points.
pub fn Curve.separation(self, other: Curve) -> F64 {
  max(
    max(@a.distance(other.a), @b.distance(other.b)),
    max(@c.distance(other.c), @d.distance(other.d)),
  )
}

// Returns an upper bound on the distance from the curve to the line between its ends, which is an
// eighth of the largest second derivative.
pub fn Curve.sag(self) -> F64 {
  0.75 * max(@b.minus(@a).distance(@c.minus(@b)), @c.minus(@b).distance(@d.minus(@c)))
}

pub fn Curve.is_straight(self, within: F64) -> Bool {
  @b.distance_to_line(@a, @d) <= within and @c.distance_to_line(@a, @d) <= within
}

// A half line, whose `way` is one unit along an axis.
pub data Ray { start: Vector, way: Vector = Vector { x: 1.0, y: 0.0 } }

// Returns where a point is if the ray is taken as the x axis.
fn Ray.view_of(self, point: Vector) -> Vector {
  offset = point.minus(@start)
  Vector { x: offset.dot(@way), y: @way.x * offset.y - @way.y * offset.x }
}

// Counts the times that the curve passes the ray counterclockwise, less the times clockwise.
// Returns none if it comes within `margin` of the ray's start, give or take a few thousandths of
// that.
pub fn Curve.winding(self, ray: Ray, margin: F64) -> Int? {
  // Floats are densest round the origin, so the halving there never runs out of precision.
  seen = Curve { a: ray.view_of(@a), b: ray.view_of(@b), c: ray.view_of(@c), d: ray.view_of(@d) }
  seen.winding_round_origin(margin)
}

fn Curve.winding_round_origin(self, margin: F64) -> Int? {
  bulge = max(@b.distance_to_line(@a, @d), @c.distance_to_line(@a, @d))
  if Vector { x: 0.0, y: 0.0 }.distance_to_line(@a, @d) > margin + bulge {
    turn = @a.x * @d.y - @a.y * @d.x
    if @a.y <= 0.0 < @d.y and turn > 0.0 { return 1 }
    return if @d.y <= 0.0 < @a.y and turn < 0.0 { -1 } else { 0 }
  }

  if bulge <= margin / 1000.0 { return none }
  (first, second) = (@part(0.0, 0.5), Curve { ..@part(0.5, 1.0), d: @d })
  (try first.winding_round_origin(margin)) + (try second.winding_round_origin(margin))
}

// A point on a curve, and its distance from some other point.
pub data Foot { t: F64, distance: F64 }

// Searches for the point that's nearest to `target`. On a curve that bends sharply, it may return
// one that's a little farther, but the distance is always that of a real point.
pub fn Curve.nearest(self, target: Vector) -> Foot {
  samples = 6
  spacing = 1.0 / F64(samples)
  var best = Foot { t: 0.0, distance: F64.infinity() }
  for i in 0..samples { best = @nearer(best, (F64(i) + 0.5) * spacing, target) }

  // Newton's method, which falls back on bisection if a step leaves the bracket.
  var t = best.t, low = max(best.t - spacing, 0.0), high = min(best.t + spacing, 1.0)
  for _ in 0..24 {
    (left, middle, right) = (@a.mix(@b, t), @b.mix(@c, t), @c.mix(@d, t))
    (behind, ahead) = (left.mix(middle, t), middle.mix(right, t))
    offset = behind.mix(ahead, t).minus(target)
    tangent = ahead.minus(behind)
    slope = offset.dot(tangent)
    if slope > 0.0 { high = t } else { low = t }
    turn = right.minus(middle).minus(middle.minus(left))
    step = slope / (3.0 * tangent.dot(tangent) + 2.0 * offset.dot(turn))
    if step.abs() < 1e-11 or high - low < 1e-6 { break }
    t = step_within(t - step, low, high)
  }

  @nearer(@nearer(@nearer(best, t, target), 0.0, target), 1.0, target)
}

// A step past an end of the curve goes most of the way there. It stops short because a curve can
// have no speed at its end, and then the next step would have no direction.
fn step_within(t: F64, low: F64, high: F64) -> F64 {
  if low < t < high { return t }
  share = if t <= 0.0 and low == 0.0 { 0.01 } else if t >= 1.0 and high == 1.0 { 0.99 } else { 0.5 }
  low + (high - low) * share
}

fn Curve.nearer(self, foot: Foot, t: F64, target: Vector) -> Foot {
  distance = @at(t).distance(target)
  if distance < foot.distance { Foot { t, distance } } else { foot }
}

pub data Bounds { low: Vector, high: Vector }

pub fn Vector.bounds(self) -> Bounds { Bounds { low: self, high: self } }

pub fn Curve.bounds(self) -> Bounds {
  @a.bounds().union(@b.bounds()).union(@c.bounds()).union(@d.bounds())
}

// This is false if either has a NaN.
pub spec fn Bounds.holds(self, other: Bounds) -> Bool {
  @low.x <= other.low.x
    and @low.y <= other.low.y
    and other.high.x <= @high.x
    and other.high.y <= @high.y
}

pub fn Bounds.union(self, other: Bounds) -> Bounds {
  claim if @is_in_range() and other.is_in_range() {
    result.is_in_range() and result.holds(self) and result.holds(other)
  }

  Bounds {
    low: Vector { x: min(@low.x, other.low.x), y: min(@low.y, other.low.y) },
    high: Vector { x: max(@high.x, other.high.x), y: max(@high.y, other.high.y) },
  }
}

// If this is false, everything in one box is more than `distance` from everything in the other.
pub fn Bounds.is_near(self, other: Bounds, distance: F64) -> Bool {
  @low.x - other.high.x <= distance
    and other.low.x - @high.x <= distance
    and @low.y - other.high.y <= distance
    and other.low.y - @high.y <= distance
}

// Returns the shortest way out of the box from a point in it, and where that ends.
pub fn Bounds.exit_from(self, start: Vector) -> (Ray, Vector) {
  exits = [
    (Vector { x: 1.0, y: 0.0 }, Vector { ..start, x: @high.x }),
    (Vector { x: -1.0, y: 0.0 }, Vector { ..start, x: @low.x }),
    (Vector { x: 0.0, y: 1.0 }, Vector { ..start, y: @high.y }),
    (Vector { x: 0.0, y: -1.0 }, Vector { ..start, y: @low.y }),
  ]

  (way, end) = exits.min_by(((_, edge)) => edge.distance(start)) else panic("a box has sides")
  (Ray { start, way }, end)
}

// Finite, with room to spare for any glyph.
pub spec fn Bounds.is_in_range(self) -> Bool {
  -1e7 <= @low.x <= @high.x <= 1e7 and -1e7 <= @low.y <= @high.y <= 1e7
}

// Whatever is near a box is near any box that holds it, however the subtractions round.
pub proof fn larger_box_is_near(outer: Bounds, inner: Bounds, other: Bounds, distance: F64) {
  require outer.is_in_range(), inner.is_in_range()
  claim if outer.holds(inner) and inner.is_near(other, distance) { outer.is_near(other, distance) }
}
