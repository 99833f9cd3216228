import ./drawing { draw, started_at }
import ./random_glyphs

// The outcome of a glyph that has no bends to report, and didn't fall back on having no gap.
pub fn normalized_as(contours: [Contour], deviation: Distance) -> Outcome {
  :normalized(Normalized { contours, deviation, bends: none, ignores_gap: false })
}

fn nearest_only(commands: Str, tolerance: Distance = 1) -> Outcome {
  normalize(draw(commands), Limits { tolerance, reach: 0 })
}

fn searched(commands: Str, tolerance: Distance = 1) -> Outcome {
  normalize(draw(commands), Limits { tolerance, reach: 2 })
}

fn reasons(outcome: Outcome) -> List<Reason> {
  :refused(obstacles) = outcome else return []
  obstacles.map(obstacle => obstacle.reason)
}

pub fn contours_of(outcome: Outcome) -> List<Contour> {
  :normalized(done) = outcome else panic("refused: {outcome}")
  done.contours
}

test "rounds each point, and reports the farthest" {
  expect nearest_only("move 0.3 0.4; line 100 0; line 100 99.9; line 0 100; close")
    == normalized_as(draw("move 0 0; line 100 0; line 100 100; line 0 100; close"), deviation: 0.5)
}

test "adds a point at an extremum" {
  expect contours_of(nearest_only("move 0 0; quad 50.4 101.4 100 0; close"))
    == draw("move 0 0; quad 25 51 50 51; quad 75 51 100 0; close")
}

test "an extremum that rounds onto a point is merged with it" {
  expect contours_of(nearest_only("move 0 0; quad 50 -0.1 100 100; close"))
    == draw("move 0 0; quad 50 0 100 100; close")
}

test "a glyph that's already normal is kept, even with no tolerance" {
  drawing = "move 0 0; cubic 55 0 100 45 100 100; line 0 100; close; move 7 50; close"
  expect nearest_only(drawing, 0) == normalized_as(draw(drawing), deviation: 0)
  expect nearest_only("", 0) == normalized_as([], deviation: 0)
}

test "straying by exactly the tolerance is allowed" {
  drawing = "move 0 0; line 100.3 0; line 100.3 100; line 0 100; close"
  expect reasons(nearest_only(drawing, 0.3)) == []
  expect reasons(nearest_only(drawing, 0.299)).has(:too_far(0.3))
}

test "a curve that strays only between its ends is refused" {
  :refused([obstacle]) = nearest_only("move 0 0; quad 50.4 49.6 100 100; line 0 100; close", 0.2)
    else panic("one obstacle")
  expect obstacle.reason == :too_far(0.283) and obstacle.origin == Origin { contour: 0, segment: 0 }
  expect obstacle.at.distance(Vector { x: 50.0, y: 50.0 }) < 1.0
}

test "a contour that would flip or flatten is refused" {
  expect reasons(nearest_only("move 0 0.4; line 10 1.4; line 4 0.9; close")) == []
  expect reasons(nearest_only("move 0 0.4; line 10 1.4; line 4 0.6; close")).has(:loses_direction)
  expect reasons(nearest_only("move 0 0; line 9 0; line 5 0.4; close")).has(:loses_direction)
}

test "a curve that would gain an extremum is refused" {
  expect reasons(nearest_only("move 0 0; cubic 10.6 30 0.4 60 10.4 90; line -9 90; close"))
    == [:turns_back]
}

// The tip of the triangle is just clear of the slope, but their nearest grid points overlap.
const tip_by_slope =
  "move 0 0; line 100 0; line 100 26; close; move 40 10.45; line 45 40; line 35 40; close"

// The walls of the counter are less than a unit thick on the left.
const thin_ring = "move 0.6 0; line 50 0; line 50 50; line 0.6 50; close; move 1.2 9; line 1.2 40; line 40 40; line 40 9; close"

test "a new crossing or touch is refused" {
  expect reasons(nearest_only(tip_by_slope)) == [:crosses, :crosses]
  expect reasons(nearest_only(thin_ring)) == [:touches]
}

test "a small contour may not hop over another" {
  drawing = "move 0 0.49; line 0 -50; line 100 -50; line 100 1.49; close; move 40 0.6; line 40 0.8; line 42 0.7; close"
  expect reasons(nearest_only(drawing)).has(:jumps)
}

test "overlaps and touches that the designer drew are kept" {
  square = "move 0.2 0.2; line 10.3 0.2; line 10.3 10.4; line 0.2 10.4; close"
  other = each(
    "move 5.3 5.3; line 20 5.3; quad 20 20 5.3 20; close",
    "move 10.3 0.2; line 20 0.2; line 10.3 10.4; close",
    "move 20.1 0; line 29 9.2; line 29 0; line 20.1 20; close",
    square,
  )
  expect reasons(nearest_only("{square}; {other}")) == []
}

test "the exact check refuses a lost contour, a flip, a fraction and a missing extremum" {
  before = draw("move 0 0; line 9 0; line 0 9; close")
  expect keeps_exact_rules(before, before)
  expect not keeps_exact_rules(
    before,
    draw(
      each(
        "",
        "move 0 0; line 0 9; line 9 0; close",
        "move 0 0; line 9 0.5; line 0 9; close",
        "move 0 0; quad 4.5 0 9 0; line 0 9; close",
        "move 0 0; quad 4 -1 9 0; line 0 9; close",
      )
    ),
  )
}

test "the search mends each kind of fault" {
  drawing = each(
    tip_by_slope,
    thin_ring,
    "move 0 0.4; line 10 1.4; line 4 0.6; close",
    "move 0.1 0.1; line 0.4 0.1; line 0.4 0.4; line 0.1 0.4; close",
    "move 0 0; cubic 10.6 30 0.4 60 10.4 90; line -9 90; close",
    "move 0 0.49; line 0 -50; line 100 -50; line 100 1.49; close; move 40 0.6; line 40 0.8; line 42 0.7; close",
  )
  expect reasons(nearest_only(drawing)) != []
  expect reasons(searched(drawing)) == []
}

test "a handle slides along the curve to meet a tight tolerance" {
  drawing = "move 0 0; quad 70.4 34.6 100 100; line 0 100; close"
  expect reasons(nearest_only(drawing, 0.15)) != []
  expect contours_of(searched(drawing, 0.15))
    == draw("move 0 0; quad 70 34 100 100; line 0 100; close")
}

test "a stem that has to move stays upright" {
  expect contours_of(searched(thin_ring)) == draw(
    "move 0 0; line 50 0; line 50 50; line 0 50; close; move 1 9; line 1 40; line 40 40; line 40 9; close"
  )
}

test "when no nearby points work, the fault that's left is the cause" {
  expect reasons(searched(thin_ring, 0.45)) == [:touches]
}

test "the search stays within the range of coordinates" {
  drawing = "move 1e6 0; line 1e6 9; line 999999.9 9; line 999999.9 0; close"
  expect contours_of(searched(drawing))
    == draw("move 1e6 0; line 1e6 9; line 999999 9; line 999999 0; close")
}

test "the search saves most of the rings that the nearest points spoil" {
  set_time_limit(120s)
  rings = List.filled_by(40, seed => random_glyphs.ring(seed))
  spoiled = rings.filter(ring => normalize(ring, Limits { tolerance: 1, reach: 0 }) is :refused(_))
  saved =
    spoiled.count(ring => normalize(ring, Limits { tolerance: 1, reach: 2 }) is :normalized(_))
  expect spoiled.size >= 10 and 10 * saved >= 9 * spoiled.size
}

test "long curves that double back along a straight line are quick" {
  spike = "move 2e-6 3e-6; cubic 3e-6 0 0 5e-6 -999999.999999 4e-6; cubic -1e6 5e-6 4e-6 2e-6 3e-6 0; close"
  expect reasons(nearest_only("{spike}; {spike}; {spike}"))
    == [:loses_direction, :loses_direction, :loses_direction]
}

// The hole is a sliver under the slab's sloping top, and its own top lies along that edge. The
// nearest grid points put its bottom along the edge, and its top outside.
test "a hole that shares an edge with its wall stays inside the wall" {
  slab = "move 0 0.4; line 0 -50; line 100 -50; line 100 10.4; close"
  hole = "move 10 1.4; line 36 4; line 50 5.4; line 30 3.1; close"
  expect reasons(nearest_only("{slab}; {hole}")) == [:jumps]

  [new_slab, new_hole] = contours_of(searched("{slab}; {hole}")) else panic("two contours")
  (left, right) = (new_slab.segments[0].start, new_slab.segments[3].start)
  for segment in new_hole.segments {
    (x, y) = (i128(segment.start.x - left.x), i128(segment.start.y - left.y))
    expect y * (right.x - left.x) <= x * (right.y - left.y)
  }
}

test "a segment that's too short to see doesn't let a spike flatten" {
  tip = each("line 100 0.2", "line 100 0.2; line 100 0.20005")
  drawing = "move 0 0; {tip}; line 0 0.4; line 0 50; line -50 0; line 0 -50; close"
  expect reasons(nearest_only(drawing)) == [:touches]
}

const thin_bow_tie = "move 0 0; line 100 0.4; line 100 0; line 0 0.4; close"

test "a contour with no net area may not flatten or shrink to a point" {
  drawing = each(
    thin_bow_tie,
    "move 0 0; line 0.4 0.4; line 0.4 0; line 0 0.4; close",
    "move 0 0; line 100 0.000001; line 100 0; line 0 0.000001; close",
    "move 0 0; cubic 30 0.4 60 -0.4 90 0; close",
  )
  expect reasons(nearest_only(drawing)).has(:loses_direction)
}

test "a thin bow tie keeps some ink if the tolerance allows" {
  expect reasons(searched(thin_bow_tie, 0.5)) == [:loses_direction]
  expect contours_of(searched(thin_bow_tie)) == draw("move 0 0; line 100 1; line 100 0; close")
}

fn nearest_contours(commands: Str) -> List<Contour> { contours_of(nearest_only(commands)) }

test "a tall bow tie, a flat stroke and a single point are just rounded" {
  expect nearest_contours("move 0 0; line 100 20.4; line 100 0; line 0 20.4; close")
    == draw("move 0 0; line 100 20; line 100 0; line 0 20; close")
  expect nearest_contours("move 0.2 0.1; line 100 0.4; close")
    == draw("move 0 0; line 100 0; close")
  expect nearest_contours("move 5.2 7.7; close") == draw("move 5 8; close")
  expect reasons(nearest_only("move 0.1 0; quad 31 70 100 9; quad 31 70 0.1 0; close")) == []
}

// In each of these, a hole is a loop of the outer contour, and the nearest points spoil it.
const flipping_loop =
  "move 0 0.3; line 0 -50; line 100 -50; line 100 13.3; line 0 0.3; line 61 7.9; line 75 9.6; close"

const flattening_loop =
  "move 0 -0.3; line 0 -50; line 100 -50; line 100 9.7; line 0 -0.3; line 24 -3; line 32 -4; close"

const midway_loop = "move -20 0; line 50 0; line 30 0.3; line 0 0; line 0 30; line 100 30; line 100 -30; line -20 -30; close"

const spoiled_loops: List<Text> = [
  flipping_loop,
  flattening_loop,
  midway_loop,
  // It shrinks to a point.
  "move 0 0; line 0 -50; line 100 -50; line 100 10; line 0 0; line 0.4 -0.1; line 0.1 -0.4; close",
  // It's a single curve.
  "move 0 0; line 0 -50; line 100 -50; line 100 10; line 0 0; cubic 30 0.4 30 -0.4 0 0; close",
  // It's a bow tie.
  "move 0 0; line 0 -50; line 100 -50; line 100 10; line 0 0; line 20 0.4; line 40 -0.4; line 60 0; line 40 0.4; line 20 -0.4; close",
  // It's joined in the middle of a sloping line.
  "move -21 -7.3; line 51 16.7; line 30 10.1; line 0 -0.3; line 0 30; line 100 30; line 100 -30; line -21 -30; close",
  // It's joined in the middle of a curve, and rounds onto that curve.
  "move -40 0; quad 0 0 40 40; quad 20 20.4 0 10; line 0 60; line 100 60; line 100 -30; line -40 -30; close",
]

// Draws a contour from each of its points in turn.
fn from_each_start(commands: Str) -> List<Contour> {
  contour = draw(commands)[0]
  List.filled_by(contour.segments.size, start => started_at(contour, start))
}

test "a loop may not flip or flatten, wherever its contour starts" {
  for contour in from_each_start(each(spoiled_loops)) {
    expect reasons(normalize([contour], Limits { tolerance: 1, reach: 0 }))
      .has(:loop_loses_direction)
    expect reasons(normalize([contour], Limits { tolerance: 1, reach: 2 })) == []
  }
}

test "two thin loops may not land on each other, wherever their contour starts" {
  drawing = "move 0 0; line 200 0; line 400 0.6; line 0 0; line 200 0.4; line 400 1.4; close"
  for contour in from_each_start(drawing) {
    expect reasons(normalize([contour], Limits { tolerance: 1, reach: 0 })).has(:loop_jumps)
  }
}

test "a mended loop is still a hole, joined at one point" {
  expect contours_of(searched(flipping_loop)) == draw(
    "move 0 0; line 0 -50; line 100 -50; line 100 14; line 0 0; line 61 8; line 75 9; close"
  )
  expect contours_of(searched(flattening_loop)) == draw(
    "move 0 -1; line 0 -50; line 100 -50; line 100 10; line 0 -1; line 24 -3; line 32 -4; close"
  )
  expect contours_of(searched(midway_loop)) == draw(midway_loop.replace("0.3", "1"))
}

test "a wall that moves to make room for a loop takes the loop's end with it" {
  rest = "line 0 30; line 100 30; line 100 -30; line -20 -30; close"
  expect contours_of(searched("move -20 -0.4; line 50 -0.4; line 30 -0.3; line 0 -0.4; {rest}"))
    == draw("move -20 -1; line 50 -1; line 30 0; line 0 -1; {rest}")
}

test "a loop that has no answer within the tolerance is refused" {
  expect reasons(searched(midway_loop, 0.5)) == [:loop_loses_direction]
}

test "a wide loop, a hairline wedge and a tiny crossed loop are just rounded" {
  expect nearest_contours(
    "move 0 0.3; line 0 -50; line 100 -50; line 100 13.3; line 0 0.3; line 61.2 -7.9; line 40.4 -30.6; close"
  )
    == draw(
      "move 0 0; line 0 -50; line 100 -50; line 100 13; line 0 0; line 61 -8; line 40 -31; close"
    )

  slab = "move 0 0; line 900 0; line 900 -50; line 0 -50; close"
  expect nearest_contours("{slab}; move 0 0; line 0 50; line 900 50; line 900 0.4; close")
    == draw("{slab}; move 0 0; line 0 50; line 900 50; line 900 0; close")

  expect nearest_contours("move 0 0; line 100.3 0; line 100 -0.3; line 100 100; line 0 100; close")
    == draw("move 0 0; line 100 0; line 100 100; line 0 100; close")
}
