// Finds where curves turn back horizontally or vertically, and splits them there.
import ./curve { Curve }
import ./font_units { Distance, in_units }
import ./outline { Axis, Contour, Controls, Point, Segment }

// The difference between two coordinates, or the sum of two such differences.
type Slope = Int where -(1 << 44) <= it <= 1 << 44

// A curve's speed along one axis, up to a positive factor. With u = 1 - t, it's
// first·u² + middle·u·t + last·t².
data Speed { first: Slope, middle: Slope, last: Slope }

fn speed_along(controls: Controls, axis: Axis) -> Speed {
  first = controls[1].on(axis) - controls[0].on(axis)
  last = controls[controls.size - 1].on(axis) - controls[controls.size - 2].on(axis)
  middle = if controls is [_, b, c, _] { 2 * (c.on(axis) - b.on(axis)) } else { first + last }
  Speed { first, middle, last }
}

fn Speed.discriminant(self) -> i128 { i128(@middle) * @middle - 4 * i128(@first) * @last }

fn Speed.is_never_negative(self) -> Bool {
  @first >= 0 and @last >= 0 and (@middle >= 0 or @discriminant() <= 0)
}

fn Speed.changes_sign(self) -> Bool {
  reversed = Speed { first: -@first, middle: -@middle, last: -@last }
  not @is_never_negative() and not reversed.is_never_negative()
}

// Returns true if the segment has an extremum between its ends. The answer is exact.
pub fn turns_back(controls: Controls) -> Bool {
  Axis.all.any(axis => speed_along(controls, axis).changes_sign())
}

// How far a segment's handles stick out of the box between its ends, added up.
pub fn overhang(controls: Controls) -> Int {
  Axis.all.sum(axis => {
    (start, end) = (controls[0].on(axis), controls[controls.size - 1].on(axis))
    controls.sum(
      point => max(max(min(start, end) - point.on(axis), point.on(axis) - max(start, end)), 0)
    )
  })
}

// The textbook derivative of a Bézier curve at the parameter t / (u + t), up to a positive factor.
pub spec fn derivative(controls: Controls, axis: Axis, u: Int, t: Int) -> Int {
  first = controls[1].on(axis) - controls[0].on(axis)
  if controls.size == 2 { return first * (u + t) * (u + t) }
  second = controls[2].on(axis) - controls[1].on(axis)
  if controls.size == 3 { return (first * u + second * t) * (u + t) }
  first * u * u + 2 * second * u * t + (controls[3].on(axis) - controls[2].on(axis)) * t * t
}

// A segment that passes the test never moves forward at one place and backward at another.
pub proof fn no_turn_is_missed(controls: Controls, axis: Axis, u1: Int, t1: Int, u2: Int, t2: Int) {
  require u1 >= 0, t1 >= 0, u2 >= 0, t2 >= 0
  claim if derivative(controls, axis, u1, t1) > 0 and derivative(controls, axis, u2, t2) < 0 {
    turns_back(controls)
  }

  speed = speed_along(controls, axis)
  prove derivative(controls, axis, u1, t1)
    == quadratic(speed.first, speed.middle, speed.last, u1, t1)
  prove derivative(controls, axis, u2, t2)
    == quadratic(speed.first, speed.middle, speed.last, u2, t2)
  stays_nonnegative(speed.first, speed.middle, speed.last, u2, t2)
  stays_nonnegative(-speed.first, -speed.middle, -speed.last, u1, t1)
}

spec fn quadratic(a: Int, b: Int, c: Int, u: Int, t: Int) -> Int {
  a * u * u + b * u * t + c * t * t
}

proof fn stays_nonnegative(a: Int, b: Int, c: Int, u: Int, t: Int) {
  require u >= 0, t >= 0
  claim if a >= 0 and c >= 0 and (b >= 0 or b * b <= 4 * a * c) { quadratic(a, b, c, u, t) >= 0 }

  if a >= 0 and c >= 0 and b < 0 and b * b <= 4 * a * c {
    // Complete the square.
    spec root = 2 * a * u + b * t
    spec rest = 4 * a * c - b * b

    // Neither term on the right is negative, and `a` is positive.
    prove 4 * a * quadratic(a, b, c, u, t) == root * root + rest * (t * t)
    prove root * root >= 0 and rest * (t * t) >= 0
  }
}

// Returns the parameters between 0 and 1 at which the speed changes sign.
fn Speed.turning_points(self) -> List<F64> {
  if not @changes_sign() { return [] }

  // This solves for the ratio t / u, in the form that doesn't subtract nearly equal numbers.
  middle = F64(@middle)
  q = -(middle + F64(@discriminant()).sqrt().copysign(middle)) / 2.0
  ratios = [(q, F64(@last)), (F64(@first), q)]
  ratios.filter(((t, u)) => t * u > 0.0).map(((t, u)) => t / (t + u))
}

// More than the floating-point error in an extremum's place, in font units. Without it, one that's
// exactly the gap away could count as near.
const noise = 1e-8

// Whether the segment's point at this parameter is less than `gap` from either of its ends.
fn is_near_an_end(controls: Controls, t: F64, gap: Distance) -> Bool {
  if gap == 0 { return false }
  drawn = Curve.of(controls)
  point = drawn.at(t)
  min(point.distance(drawn.a), point.distance(drawn.d)) < in_units(gap) - noise
}

pub fn has_near_extremum(contour: Contour, gap: Distance) -> Bool {
  gap != 0 and contour.all_controls().any(controls => {
    Axis.all.any(axis => {
      speed_along(controls, axis).turning_points().any(t => is_near_an_end(controls, t, gap))
    })
  })
}

// A place to cut a segment. The two ends of the segment have no axis.
data Cut { t: F64, axis: Axis? = none }

fn cuts_of(controls: Controls, gap: Distance) -> List<Cut> {
  var cuts: List<Cut> = [Cut { t: 0.0 }]
  for axis in Axis.all {
    for t in speed_along(controls, axis).turning_points() {
      if not is_near_an_end(controls, t, gap) { cuts.push(Cut { t, axis }) }
    }
  }

  cuts.push(Cut { t: 1.0 })
  cuts.sorted_by(cut => cut.t)
}

// A contour that has a point at each extremum that isn't near, and for each of its segments, the
// index of the original segment that it's part of.
pub data Split { contour: Contour, origins: List<Size> }

pub fn split(contour: Contour, gap: Distance) -> Split {
  var segments = List<Segment>(), origins = List<Size>()
  for index in 0..contour.segments.size {
    controls = contour.controls(index)
    cuts = cuts_of(controls, gap)
    var start = controls[0]
    for i in 1..cuts.size {
      part = curve.controls_between(controls, cuts[i - 1].t, cuts[i].t)
      end = part[part.size - 1]
      var handles = copy part[1..part.size - 1]

      // The handles at an extremum are made exactly level, so that they round as its point does.
      if cuts[i - 1].axis is some(axis) { handles[0].set(axis, start.on(axis)) }
      if cuts[i].axis is some(axis) { handles[handles.size - 1].set(axis, end.on(axis)) }
      segments.push(Segment { start, handles })
      origins.push(index)
      start = end
    }
  }

  Split { contour: Contour { segments }, origins }
}
