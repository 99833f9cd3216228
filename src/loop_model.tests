// Draws contours with a thin loop, cuts the loop off the result, and has the plain models judge it
// as a contour of its own. It finds the loop by where it was drawn, and not by looking for touches.
import random
import ./contact_model { sides }
import ./curve { Vector }
import ./drawing { draw, started_at }
import ./font_units { Distance }
import ./model { sampled_area }
import ./normalizer { Limits, normalize }
import ./outline { Contour, Segment, unit }
import ./random_glyphs { dented, loop_radius, looped }

fn reversed(contour: Contour) -> Contour {
  Contour {
    segments: contour.all_controls().reversed().map(controls => {
      Segment {
        start: controls[controls.size - 1],
        handles: controls[1..controls.size - 1].reversed(),
      }
    }),
  }
}

fn is_in_loop(segment: Segment) -> Bool {
  max(segment.start.x.abs(), segment.start.y.abs()) <= loop_radius * unit
}

// Returns the loop and the rest. If the joint has parted, each is closed by a line between its
// ends.
fn divided(contour: Contour, is_midway: Bool) -> (Contour, Contour) {
  wall = contour.segments.find_where(segment => {
    not is_in_loop(segment) and segment.start.y.abs() <= loop_radius * unit
  }) else panic("the wall is there")

  var segments = started_at(contour, wall).segments
  var last = segments.count(segment => is_in_loop(segment))
  if is_midway {
    [from, to, end] = [0, 1, last].map(i => Vector.of(segments[i].start)) else panic("three points")
    along = to.minus(from)
    foot = from.mix(to, min(end.minus(from).dot(along) / along.dot(along), 1.0))
    segments.insert(1, Segment { start: foot.to_point() })
    last += 1
  }

  (
    Contour { segments: segments[1..last] + [Segment { start: segments[last].start }] },
    Contour { segments: segments[last..] + [segments[0], Segment { start: segments[1].start }] },
  )
}

// Returns whether the glyph was normalized.
fn check(seed: Int, reach: Int, gap: Distance = 0) -> Bool {
  var rng = random.new(seed)
  (is_midway, is_reversed) = (rng.below(3) == 0, rng.below(2) == 0)
  contour = looped(edit rng, is_midway)
  drawn = started_at(contour, rng.below(contour.segments.size))
  check_loop(drawn, is_midway, is_reversed, Limits { tolerance: 1, reach, gap })
}

fn check_dented(seed: Int) -> Bool {
  var rng = random.new(seed)
  contour = dented(edit rng)
  drawn = started_at(contour, rng.below(contour.segments.size))
  check_loop(drawn, false, rng.below(2) == 0, Limits { tolerance: 1, reach: 2 })
}

fn check_loop(drawn: Contour, is_midway: Bool, is_reversed: Bool, limits: Limits) -> Bool {
  outcome = normalize([if is_reversed { reversed(drawn) } else { drawn }], limits)
  :normalized(done) = outcome else return false
  [after] = done.contours else panic("one contour")

  (old_loop, old_rest) = divided(drawn, is_midway)
  (new_loop, new_rest) = divided(if is_reversed { reversed(after) } else { after }, is_midway)

  // Rounding the foot of a midway joint can give a flat loop this much area.
  expect sampled_area(new_loop).abs() > 1e-4
  expect sampled_area(new_loop) * sampled_area(old_loop) > 0.0
  expect sides(old_loop, old_rest).has_all(sides(new_loop, new_rest))
  true
}

test "a thin loop keeps its direction, its area and its side" (seed: u32, is_searched: Bool) {
  set_time_limit(120s)
  for i in 0..5 {
    _ = check(Int(seed) + i, if is_searched { 2 } else { 0 })
  }
}

// Its nearest repair would add just one side to those that the loop passes through. Random loops
// seldom do that, so in a plain run only this test notices if one new side is let through.
test "a loop that the search mends leaves no spike on the other side" {
  thin_loop = "line 0.323485 0.99606; line 6.568713 0.757424; line 2.445185 0.83372; line 6.824813 0.143867; line 0.323485 0.99606"
  body = "line 0 -20; line -20 -20; line -20 20; line 20 20"
  drawn = draw("move 20.323485 0.44032; {thin_loop}; {body}; close")[0]
  expect check_loop(drawn, is_midway: false, is_reversed: true, limits: Limits {
    tolerance: 1,
    reach: 2,
  })
}

// Only a few of these in a hundred can leave a spike, so each run tries several.
test "no part of a dented loop changes sides" (seed: u32) {
  set_time_limit(120s)
  for i in 0..4 { _ = check_dented(Int(seed) + i) }
}

test "the search saves most dented loops" {
  set_time_limit(120s)
  expect List.filled_by(60, check_dented).count(is_saved => is_saved) >= 30
}

test "a thin loop is kept with a gap too" (seed: u32, gap: u8) {
  set_time_limit(120s)
  for i in 0..3 { _ = check(Int(seed) + i, 2, Distance.units(40 * Int(gap))) }
}

test "the search saves nearly all thin loops" {
  set_time_limit(120s)
  expect List.filled_by(100, seed => check(seed, 2)).count(is_saved => is_saved) >= 90
}
