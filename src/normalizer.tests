import math { tau }
import random
import ./drawing { draw }
import ./model
import ./outline { Point, Segment, unit }

fn nearest_only(commands: Str, tolerance: Distance = 1) -> Outcome {
  normalize(draw(commands), Limits { tolerance, reach: 0 })
}

fn searched(commands: Str, tolerance: Distance = 1) -> Outcome {
  normalize(draw(commands), Limits { tolerance, reach: 2 })
}

fn reasons(outcome: Outcome) -> List<Reason> {
  :refused(obstacles) = outcome else return []
  obstacles.map(obstacle => obstacle.reason)
}

fn contours_of(outcome: Outcome) -> List<Contour> {
  :normalized(contours, _) = outcome else panic("refused: {outcome}")
  contours
}

test "rounds each point, and reports the farthest" {
  expect nearest_only("move 0.3 0.4; line 100 0; line 100 99.9; line 0 100; close")
    == :normalized(draw("move 0 0; line 100 0; line 100 100; line 0 100; close"), 0.5)
}

test "adds a point at an extremum" {
  expect contours_of(nearest_only("move 0 0; quad 50.4 101.4 100 0; close"))
    == draw("move 0 0; quad 25 51 50 51; quad 75 51 100 0; close")
}

test "an extremum that rounds onto a point is merged with it" {
  expect contours_of(nearest_only("move 0 0; quad 50 -0.1 100 100; close"))
    == draw("move 0 0; quad 50 0 100 100; close")
}

test "a glyph that's already normal is kept, even with no tolerance" {
  drawing = "move 0 0; cubic 55 0 100 45 100 100; line 0 100; close; move 7 50; close"
  expect nearest_only(drawing, 0) == :normalized(draw(drawing), 0)
  expect nearest_only("", 0) == :normalized([], 0)
}

test "straying by exactly the tolerance is allowed" {
  drawing = "move 0 0; line 100.3 0; line 100.3 100; line 0 100; close"
  expect reasons(nearest_only(drawing, 0.3)) == []
  expect reasons(nearest_only(drawing, 0.299)).has(:too_far(0.3))
}

test "a curve that strays only between its ends is refused" {
  :refused([obstacle]) = nearest_only("move 0 0; quad 50.4 49.6 100 100; line 0 100; close", 0.2)
    else panic("one obstacle")
  expect obstacle.reason == :too_far(0.283) and obstacle.origin == Origin { contour: 0, segment: 0 }
  expect obstacle.at.distance(Vector { x: 50.0, y: 50.0 }) < 1.0
}

test "a contour that would flip or flatten is refused" {
  expect reasons(nearest_only("move 0 0.4; line 10 1.4; line 4 0.9; close")) == []
  expect reasons(nearest_only("move 0 0.4; line 10 1.4; line 4 0.6; close")).has(:loses_direction)
  expect reasons(nearest_only("move 0 0; line 9 0; line 5 0.4; close")).has(:loses_direction)
}

test "a curve that would gain an extremum is refused" {
  expect reasons(nearest_only("move 0 0; cubic 10.6 30 0.4 60 10.4 90; line -9 90; close"))
    == [:turns_back]
}

// The tip of the triangle is just clear of the slope, but their nearest grid points overlap.
const tip_by_slope =
  "move 0 0; line 100 0; line 100 26; close; move 40 10.45; line 45 40; line 35 40; close"

// The walls of the counter are less than a unit thick on the left.
const thin_ring = "move 0.6 0; line 50 0; line 50 50; line 0.6 50; close; move 1.2 9; line 1.2 40; line 40 40; line 40 9; close"

test "a new crossing or touch is refused" {
  expect reasons(nearest_only(tip_by_slope)) == [:crosses, :crosses]
  expect reasons(nearest_only(thin_ring)) == [:touches]
}

test "a small contour may not hop over another" {
  drawing = "move 0 0.49; line 0 -50; line 100 -50; line 100 1.49; close; move 40 0.6; line 40 0.8; line 42 0.7; close"
  expect reasons(nearest_only(drawing)).has(:jumps)
}

test "overlaps and touches that the designer drew are kept" {
  square = "move 0.2 0.2; line 10.3 0.2; line 10.3 10.4; line 0.2 10.4; close"
  other = each(
    "move 5.3 5.3; line 20 5.3; quad 20 20 5.3 20; close",
    "move 10.3 0.2; line 20 0.2; line 10.3 10.4; close",
    "move 20.1 0; line 29 9.2; line 29 0; line 20.1 20; close",
    square,
  )
  expect reasons(nearest_only("{square}; {other}")) == []
}

test "the exact check refuses a lost contour, a flip, a fraction and a missing extremum" {
  before = draw("move 0 0; line 9 0; line 0 9; close")
  expect keeps_exact_rules(before, before)
  expect not keeps_exact_rules(
    before,
    draw(
      each(
        "",
        "move 0 0; line 0 9; line 9 0; close",
        "move 0 0; line 9 0.5; line 0 9; close",
        "move 0 0; quad 4.5 0 9 0; line 0 9; close",
        "move 0 0; quad 4 -1 9 0; line 0 9; close",
      )
    ),
  )
}

test "the search mends each kind of fault" {
  drawing = each(
    tip_by_slope,
    thin_ring,
    "move 0 0.4; line 10 1.4; line 4 0.6; close",
    "move 0.1 0.1; line 0.4 0.1; line 0.4 0.4; line 0.1 0.4; close",
    "move 0 0; cubic 10.6 30 0.4 60 10.4 90; line -9 90; close",
    "move 0 0.49; line 0 -50; line 100 -50; line 100 1.49; close; move 40 0.6; line 40 0.8; line 42 0.7; close",
  )
  expect reasons(nearest_only(drawing)) != []
  expect reasons(searched(drawing)) == []
}

test "a handle slides along the curve to meet a tight tolerance" {
  drawing = "move 0 0; quad 70.4 34.6 100 100; line 0 100; close"
  expect reasons(nearest_only(drawing, 0.15)) != []
  expect contours_of(searched(drawing, 0.15))
    == draw("move 0 0; quad 70 34 100 100; line 0 100; close")
}

test "a stem that has to move stays upright" {
  expect contours_of(searched(thin_ring)) == draw(
    "move 0 0; line 50 0; line 50 50; line 0 50; close; move 1 9; line 1 40; line 40 40; line 40 9; close"
  )
}

test "when no nearby points work, the fault that's left is the cause" {
  expect reasons(searched(thin_ring, 0.45)) == [:touches]
}

test "the search stays within the range of coordinates" {
  drawing = "move 1e6 0; line 1e6 9; line 999999.9 9; line 999999.9 0; close"
  expect contours_of(searched(drawing))
    == draw("move 1e6 0; line 1e6 9; line 999999 9; line 999999 0; close")
}

// Returns a ring with a hole, so small and thin that the nearest grid points often spoil it. Its
// handles stray enough that some contours cross to begin with.
fn random_ring(seed: Int) -> List<Contour> {
  var rng = random.new(seed)
  corners = 3 + rng.below(3)
  (radius, wall, start) = (3.0 + 6.0 * rng.float(), 0.3 + rng.float(), tau * rng.float())
  handle_counts = List.filled_by(corners, _ => rng.below(3))
  var contours = List<Contour>()
  for (size, way) in [(radius, 1.0), (radius - wall, -1.0)] {
    var segments = List<Segment>()
    for corner in 0..corners {
      count = 1 + handle_counts[if way > 0.0 { corner } else { corners - 1 - corner }]
      points = List.filled_by(count, i => {
        angle = start + way * tau * (F64(corner) + F64(i) / F64(count)) / F64(corners)
        reach = size * (if i == 0 { 1.0 } else { 1.3 }) + 0.6 * rng.float()
        Vector { x: reach * angle.cos(), y: reach * angle.sin() }.to_point()
      })

      segments.push(Segment { start: points[0], handles: copy points[1..] })
    }

    contours.push(Contour { segments })
  }

  contours
}

test "whatever is normalized keeps the rules, by a plain model" (seed: u32, is_tight: Bool) {
  set_time_limit(120s)
  before = random_ring(seed)
  limits = Limits { tolerance: if is_tight { 0.6 } else { 1 }, reach: 2 }
  :normalized(after, deviation) = normalize(before, limits) else return

  // The model's own samples cut corners by up to this much.
  sampling_error = 0.003
  bound = F64(deviation.units) / 1000.0
  var farthest = 0.0
  for i in 0..2 {
    expect model.sampled_area(before[i]) * model.sampled_area(after[i]) > 0.0
    farthest = max(farthest, model.sampled_distance(before[i], after[i]))
    farthest = max(farthest, model.sampled_distance(after[i], before[i]))
    for j in 0..=i {
      expect model.sampled_crossings(after[i], after[j])
        <= model.sampled_crossings(before[i], before[j])
    }
  }

  expect farthest <= bound + sampling_error
  expect normalize(after, limits) == :normalized(after, 0)
}

test "the search saves most of the rings that the nearest points spoil" {
  set_time_limit(120s)
  rings = List.filled_by(40, seed => random_ring(seed))
  spoiled = rings.filter(ring => normalize(ring, Limits { tolerance: 1, reach: 0 }) is :refused(_))
  saved =
    spoiled.count(ring => normalize(ring, Limits { tolerance: 1, reach: 2 }) is :normalized(_, _))
  expect spoiled.size >= 10 and 10 * saved >= 9 * spoiled.size
}

test "long curves that double back along a straight line are quick" {
  spike = "move 2e-6 3e-6; cubic 3e-6 0 0 5e-6 -999999.999999 4e-6; cubic -1e6 5e-6 4e-6 2e-6 3e-6 0; close"
  expect reasons(nearest_only("{spike}; {spike}; {spike}"))
    == [:loses_direction, :loses_direction, :loses_direction]
}

// Quarter units on a small grid, where ties, cusps, repeated points and shared edges are common.
// Curves that coincide cost time by their size, so test/large.sh tries the largest of those.
type Quarters = Int where -6 <= it <= 6
type Stroke = List<(Quarters, Quarters)> where 1 <= it.size <= 3
type Doodle = List<Stroke> where 1 <= it.size <= 3

fn contour_of(doodle: Doodle) -> Contour {
  Contour {
    segments: doodle.map(stroke => {
      points = stroke.map(((x, y)) => Point { x: x * unit / 4, y: y * unit / 4 })
      Segment { start: points[0], handles: copy points[1..] }
    }),
  }
}

test "a degenerate glyph is refused, or stays within its bound" (first: Doodle, second: Doodle) {
  set_time_limit(120s)
  before = [contour_of(first), contour_of(second)]
  :normalized(after, deviation) = normalize(before, Limits { tolerance: 1, reach: 0 }) else return
  for i in 0..2 {
    expect model.sampled_distance(before[i], after[i]) <= F64(deviation.units) / 1000.0 + 0.003
    expect model.sampled_distance(after[i], before[i]) <= F64(deviation.units) / 1000.0 + 0.003
  }
}
