// Draws contours with a thin loop, cuts the loop off the result, and has the plain models judge it
// as a contour of its own. It finds the loop by where it was drawn, and not by looking for touches.
import random
import ./contact_model { sides }
import ./curve { Vector }
import ./drawing { draw }
import ./font_units { Distance }
import ./model { sampled_area }
import ./normalizer { Limits, normalize }
import ./outline { Contour, Segment, unit }

// All of a loop is within this many units of the origin along each axis, and no other point is.
const loop_radius = 12

// A wall comes in from the right to a joint near the origin. Either the loop folds back along the
// wall, or the wall runs on into the loop, which then ends midway along it.
fn looped(edit rng: random.Rng, is_midway: Bool) -> Contour {
  (x, y, slope) =
    (rng.float(), rng.float(), if rng.below(3) == 0 { 0.0 } else { 0.6 * rng.float() - 0.3 })
  (way, side) = if is_midway {
    (-1.0, 1.0)
  } else {
    (1.0, if rng.below(2) == 0 { 1.0 } else { -1.0 })
  }

  // The loop's points fan out from the joint, so it can't cross itself or the wall.
  var fan = List<Text>(), tilt = slope
  for i in 0..2 + rng.below(3) {
    if i > 0 or not is_midway { tilt += side * (0.01 + 0.06 * rng.float()) }
    run = way * (2.0 + 6.0 * rng.float())
    fan.push("{x + run} {y + run * tilt}")
  }

  joint = "{x} {y}"
  var commands = "move {x + 20.0} {y + 20.0 * slope}; "
  if not is_midway { commands.add("line {joint}; ") }
  is_curved = rng.below(2) == 0
  commands.add(match fan {
    [a, b] if is_curved and not is_midway => "cubic {a} {b} {joint}"
    [a, b] if is_curved => "line {a}; quad {b} {joint}"
    [a, b, c] if is_curved => "line {a}; cubic {b} {c} {joint}"
    else => "line {fan.join("; line ")}; line {joint}"
  })

  body = if rng.below(2) == 0 { "line 20 -20" } else { "line -20 -20; line -20 20; line 20 20" }
  draw("{commands}; line 0 -20; {body}; close")[0]
}

// Returns a loop that folds back along its wall, and has a dent that reaches nearly to the joint.
// Rounding can close the dent, and leave a spike or a second loop. Past the dent, it may be wide.
fn dented(edit rng: random.Rng) -> Contour {
  (x, y, side) = (rng.float(), rng.float(), if rng.below(2) == 0 { 1.0 } else { -1.0 })
  var tilt = 0.1 * rng.float() - 0.05
  var commands = "move {x + 20.0} {y + 20.0 * tilt}; line {x} {y}"
  for run in [2.0 + 6.0 * rng.float(), 0.1 + 0.5 * rng.float(), 4.0 + 4.0 * rng.float()] {
    tilt += side * (0.01 + 0.06 * rng.float())
    commands.add("; line {x + run} {y + run * tilt}")
  }

  if rng.below(2) == 0 { commands.add("; line {x + 8.0} {y + 8.0 * side}") }
  draw("{commands}; line {x} {y}; line 0 -20; line -20 -20; line -20 20; line 20 20; close")[0]
}

fn reversed(contour: Contour) -> Contour {
  Contour {
    segments: contour.all_controls().reversed().map(controls => {
      Segment {
        start: controls[controls.size - 1],
        handles: controls[1..controls.size - 1].reversed(),
      }
    }),
  }
}

fn started_at(contour: Contour, start: Size) -> Contour {
  Contour { segments: contour.segments[start..] + contour.segments[..start] }
}

fn is_in_loop(segment: Segment) -> Bool {
  max(segment.start.x.abs(), segment.start.y.abs()) <= loop_radius * unit
}

// Returns the loop and the rest. If the joint has parted, each is closed by a line between its
// ends.
fn divided(contour: Contour, is_midway: Bool) -> (Contour, Contour) {
  wall = contour.segments.find_where(segment => {
    not is_in_loop(segment) and segment.start.y.abs() <= loop_radius * unit
  }) else panic("the wall is there")

  var segments = started_at(contour, wall).segments
  var last = segments.count(segment => is_in_loop(segment))
  if is_midway {
    [from, to, end] = [0, 1, last].map(i => Vector.of(segments[i].start)) else panic("three points")
    along = to.minus(from)
    foot = from.mix(to, min(end.minus(from).dot(along) / along.dot(along), 1.0))
    segments.insert(1, Segment { start: foot.to_point() })
    last += 1
  }

  (
    Contour { segments: segments[1..last] + [Segment { start: segments[last].start }] },
    Contour { segments: segments[last..] + [segments[0], Segment { start: segments[1].start }] },
  )
}

// Returns whether the glyph was normalized.
fn check(seed: Int, reach: Int, gap: Distance = 0) -> Bool {
  var rng = random.new(seed)
  (is_midway, is_reversed) = (rng.below(3) == 0, rng.below(2) == 0)
  contour = looped(edit rng, is_midway)
  drawn = started_at(contour, rng.below(contour.segments.size))
  check_loop(drawn, is_midway, is_reversed, Limits { tolerance: 1, reach, gap })
}

fn check_dented(seed: Int) -> Bool {
  var rng = random.new(seed)
  contour = dented(edit rng)
  drawn = started_at(contour, rng.below(contour.segments.size))
  check_loop(drawn, false, rng.below(2) == 0, Limits { tolerance: 1, reach: 2 })
}

fn check_loop(drawn: Contour, is_midway: Bool, is_reversed: Bool, limits: Limits) -> Bool {
  outcome = normalize([if is_reversed { reversed(drawn) } else { drawn }], limits)
  :normalized(done) = outcome else return false
  [after] = done.contours else panic("one contour")

  (old_loop, old_rest) = divided(drawn, is_midway)
  (new_loop, new_rest) = divided(if is_reversed { reversed(after) } else { after }, is_midway)

  // Rounding the foot of a midway joint can give a flat loop this much area.
  expect sampled_area(new_loop).abs() > 1e-4
  expect sampled_area(new_loop) * sampled_area(old_loop) > 0.0
  expect sides(old_loop, old_rest).has_all(sides(new_loop, new_rest))
  true
}

test "a thin loop keeps its direction, its area and its side" (seed: u32, is_searched: Bool) {
  set_time_limit(120s)
  for i in 0..5 {
    _ = check(Int(seed) + i, if is_searched { 2 } else { 0 })
  }
}

test "a loop that the search mends leaves no spike on the other side" { expect check(65543, 2) }

// Only a few of these in a hundred can leave a spike, so each run tries several.
test "no part of a dented loop changes sides" (seed: u32) {
  set_time_limit(120s)
  for i in 0..4 { _ = check_dented(Int(seed) + i) }
}

test "the search saves most dented loops" {
  set_time_limit(120s)
  expect List.filled_by(60, check_dented).count(is_saved => is_saved) >= 30
}

test "a thin loop is kept with a gap too" (seed: u32, gap: u8) {
  set_time_limit(120s)
  for i in 0..3 { _ = check(Int(seed) + i, 2, Distance.units(40 * Int(gap))) }
}

test "the search saves nearly all thin loops" {
  set_time_limit(120s)
  expect List.filled_by(100, seed => check(seed, 2)).count(is_saved => is_saved) >= 90
}
