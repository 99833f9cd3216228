// Normalizes random glyphs, and has the plain models judge the results.
import ./contact_model
import ./extrema
import ./font_units { Distance }
import ./model { sampling_error }
import ./normalizer { Limits, Obstacle, Origin, Outcome, normalize, normalized_as }
import ./outline { Contour }
import ./random_glyphs { Doodle, contour_of }

fn check(before: [Contour], limits: Limits) {
  check_outcome(before, normalize(before, limits), limits)
}

pub fn check_outcome(before: [Contour], outcome: Outcome, limits: Limits) {
  match outcome {
    :normalized(done) => {
      used = if done.ignores_gap { Limits { ..limits, gap: 0 } } else { limits }
      check_outline(before, done.contours, done.deviation, used)
    }
    :refused(obstacles) => for obstacle in obstacles { check_place(before, obstacle, limits) }
  }
}

// The place that the designer is sent to is by the segments that are named.
fn check_place(before: [Contour], obstacle: Obstacle, limits: Limits) {
  longest_move = (F64(limits.reach) + 0.5) * 1.415
  var origins: List<Origin> = [obstacle.origin]
  if obstacle.reason is :crosses | :touches {
    origins.push(obstacle.other else panic("it has two sides"))
  }

  for origin in origins {
    path = List.filled_by(
      65,
      i => model.spot_at(before[origin.contour], F64(origin.segment) + F64(i) / 64.0),
    )
    expect model.distance_to_path((obstacle.at.x, obstacle.at.y), path) <= longest_move
  }
}

fn check_outline(before: [Contour], after: [Contour], deviation: Distance, limits: Limits) {
  expect after.size == before.size and deviation <= limits.tolerance
  bound = F64(deviation.units) / 1000.0 + sampling_error
  for i in 0..before.size {
    expect model.sampled_distance(before[i], after[i]) <= bound
    expect model.sampled_distance(after[i], before[i]) <= bound

    // Samples can't tell which way a contour runs if it has next to no area.
    area = model.sampled_area(before[i])
    if area.abs() > sampling_error { expect area * model.sampled_area(after[i]) > 0.0 }
    if model.surrounds_a_spot(before[i], sampling_error) {
      expect model.surrounds_a_spot(after[i], 1e-6)
    }
  }

  // A slide is counted in segments that end at extrema. extrema.tests checks the split itself.
  split = before.map(contour => extrema.split(contour, limits.gap).contour)
  expect contact_model.violations(split, after, bound) == []
  expect normalize(after, limits) == normalized_as(after, deviation: 0)
}

type Setting = tight | usual | loose | no_search

table limits_of(setting: Setting) -> Limits {
  :tight     => Limits { tolerance: 0.6, reach: 2 }
  :usual     => Limits { tolerance: 1, reach: 2 }
  :loose     => Limits { tolerance: 2.5, reach: 3 }
  :no_search => Limits { tolerance: 1, reach: 0 }
}

test "a thin ring keeps the rules" (seed: u32, setting: Setting) {
  set_time_limit(120s)
  check(random_glyphs.ring(seed), limits_of(setting))
}

test "a cluster of contours keeps the rules" (seed: u32, setting: Setting) {
  set_time_limit(120s)
  check(random_glyphs.cluster(seed), limits_of(setting))
}

test "shallow crossings keep the rules" (seed: u32, setting: Setting) {
  set_time_limit(120s)
  check(random_glyphs.weave(seed), limits_of(setting))
}

test "specks by a wall keep the rules" (seed: u32, setting: Setting) {
  set_time_limit(120s)
  check(random_glyphs.specks(seed), limits_of(setting))
}

// Only a few twins in a hundred can trade sides, so each run tries several.
test "contours that share edges keep the rules" (seed: u32, setting: Setting) {
  set_time_limit(120s)
  for i in 0..5 {
    check(random_glyphs.twins(Int(seed) + i), limits_of(setting))
  }
}

test "a contour with no net area keeps the rules" (seed: u32, setting: Setting) {
  set_time_limit(120s)
  check([random_glyphs.bow_tie(seed)], limits_of(setting))
}

test "a degenerate glyph keeps the rules" (first: Doodle, second: Doodle, setting: Setting) {
  set_time_limit(120s)
  check([contour_of(first), contour_of(second)], limits_of(setting))
}

// Only some pinwheels in a hundred are hard, so each run tries several.
test "a glyph that's whole and lacks no extremum keeps its outline" (seed: u32, setting: Setting) {
  set_time_limit(120s)
  for i in 0..10 {
    drawn = List.filled_by(1 + i % 2, k => random_glyphs.pinwheel(Int(seed) + i + 10 * k))
    expect normalize(drawn, limits_of(setting)) == normalized_as(drawn, deviation: 0)
    expect normalize(drawn, Limits { tolerance: 0, reach: 0, kink: 2, gap: 3 }) is :normalized(done)
      and done.contours == drawn
      and done.deviation == 0
      and not done.ignores_gap
  }
}
