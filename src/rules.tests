import ./drawing { draw }

fn rules_of(commands: Str, tolerance: Distance) -> Rules {
  contours = draw(commands)
  Rules(Figure.of(contours), contours, tolerance, gap: 0)
}

fn reasons(before: Str, after: Str, tolerance: Distance = 1) -> List<Reason> {
  rules_of(before, tolerance).all_faults(Figure.of(draw(after))).map(fault => fault.reason)
}

// A slab whose top is at `top`, and a speck that rises a little from its start at `bottom`.
fn speck_and_slab(bottom: F64, top: F64) -> Text {
  slab = "move 0 {top}; line 0 -50; line 99 -50; line 99 {top}; close"
  "{slab}; move 50 {bottom}; line 51 {bottom + 0.1}; line 49 {bottom + 0.1}; close"
}

test "a hop is caught when a speck and a wall each move by the whole tolerance" {
  tolerance: Distance = each(0.5, 1, 4)
  step = in_units(tolerance)
  (before, after) = (speck_and_slab(0.01 - 2.0 * step, 0.0), speck_and_slab(0.01 - step, -step))
  expect reasons(before, after, tolerance) == [:jumps]
}

test "a contour with no net area may not hop either" {
  (slab, lowered) = (
    "move 0 0.4; line 0 -50; line 99 -50; line 99 0.4; close",
    "move 0 0; line 0 -50; line 99 -50; line 99 0; close",
  )

  // The two loops of a bow tie cancel out, but both are drawn.
  bow_tie = "move 50 0.1; line 52 0.3; line 52 0.1; line 50 0.3; close"
  expect reasons("{slab}; {bow_tie}", "{lowered}; {bow_tie}") == [:jumps]
  expect reasons("{slab}; move 50 0.2; close", "{lowered}; move 50 0.2; close") == [:jumps]
}

test "the deviation is measured, and isn't cut down to the tolerance" {
  rules = rules_of("move 0 0; line 9 0; line 9 9.5; line 0 9; close", each(0, 0.1, 0.5, 7))
  expect rules.deviation(Figure.of(draw("move 0 0; line 9 0; line 9 10; line 0 9; close"))) == 0.5
}

test "a hop is caught over any of the walls that are near" {
  (before, after) = (speck_and_slab(-0.3, 0.0), speck_and_slab(0.3, 0.0))
  ceiling = "move 0 1; line 99 1; line 99 50; line 0 50; close"
  expect reasons("{ceiling}; {before}", "{ceiling}; {after}") == [:jumps]
  expect reasons("{before}; {ceiling}", "{after}; {ceiling}") == [:jumps]
}

test "straying a hundred-thousandth over the tolerance is a fault" {
  (before, after) =
    ("move 0 0; line 9.30001 0; line 0 9; close", "move 0 0; line 9 0; line 0 9; close")
  expect reasons(before, after, 0.3).has(:too_far(0.301))
}

// A slab whose top is at y = 0, with a loop at its left corner.
fn slab_with_loop(commands: Str) -> Text {
  "move 0 0; line 0 -50; line 99 -50; line 99 0; line 0 0; {commands}; close"
}

test "a loop may not hop over the rest, even if it keeps its direction" {
  before = slab_with_loop("line 40 -0.1; line 40 -0.3")
  expect reasons(before, slab_with_loop("line 40 -0.5; line 40 -0.7")) == []
  expect reasons(before, slab_with_loop("line 40 0.3; line 40 0.1")).has(:loop_jumps)

  // Here one of its edges lands along the top, and doesn't show a side.
  expect reasons(
    slab_with_loop("line 40 -0.1; line 98.8 -0.3"),
    slab_with_loop("line 40 0.3; line 99 0"),
  ).has(:loop_jumps)
}

test "no part of a loop may change sides, even a spike of no width" {
  // The rest of the loop is thin, or too wide to hop, or crosses the slab's bottom.
  rest =
    each("line 40 -0.9; line 40 -1.5", "line 40 -0.9; line 40 -30", "line 40 -0.9; line 40 -60")
  before = slab_with_loop("line 9 -0.1; line 0 0; {rest}")
  expect reasons(before, slab_with_loop("line 9 -0.15; line 0 0; {rest}")) == []
  expect reasons(before, slab_with_loop("line 9 0; line 0 0; {rest}")) == []
  expect reasons(before, slab_with_loop("line 9 0.2; line 0 0; {rest}")) == [:loop_jumps]
}

test "a loop's old crossings with the rest may still disappear" {
  bottom = "line 40 -30; line 40 -50.2; line 35 -50.2; line 30 -50.2; line 25 -50.2; line 20 -50.2; line 15 -50.2"
  expect reasons(slab_with_loop(bottom), slab_with_loop(bottom.replace("50.2", "49.8"))) == []
}

test "each of several loops at one point is kept" {
  (first, second) = ("line 40 -9; line 40 -9.3", "line 40 -20; line 40 -20.3")
  before = slab_with_loop("{first}; line 0 0; {second}")
  after = each(
    "{first}; line 0 0; line 40 -20; line 40 -20",
    "line 40 -9; line 40 -9; line 0 0; {second}",
  )
  expect reasons(before, before) == []
  expect reasons(before, slab_with_loop(after)).has(:loop_loses_direction)
}

test "a loop with no net area may come out running either way, but not flat" {
  [before, rising, falling, flat] = [(0.3, -0.3), (0.4, -0.3), (0.3, -0.4), (0.0, 0.0)].map(
    ((up, down)) => {
      slab_with_loop("cubic 10 {up - 10.0} 20 {down - 20.0} 30 -30")
    }
  ) else panic("four drawings")

  expect reasons(before, each(rising, falling)) == []
  expect reasons(before, flat).has(:loop_loses_direction)
}
