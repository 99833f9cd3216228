import ./drawing { draw }

fn rules_of(commands: Str, tolerance: Distance) -> Rules {
  contours = draw(commands)
  Rules(Figure.of(contours), contours.map(contour => direction.of(contour)), tolerance)
}

fn reasons(before: Str, after: Str, tolerance: Distance = 1) -> List<Reason> {
  rules_of(before, tolerance).faults(Figure.of(draw(after))).map(fault => fault.reason)
}

// A slab whose top is at `top`, and a speck that rises a little from its start at `bottom`.
fn speck_and_slab(bottom: F64, top: F64) -> Text {
  slab = "move 0 {top}; line 0 -50; line 99 -50; line 99 {top}; close"
  "{slab}; move 50 {bottom}; line 51 {bottom + 0.1}; line 49 {bottom + 0.1}; close"
}

test "a hop is caught when a speck and a wall each move by the whole tolerance" {
  tolerance: Distance = each(0.5, 1, 4)
  step = in_units(tolerance)
  (before, after) = (speck_and_slab(0.01 - 2.0 * step, 0.0), speck_and_slab(0.01 - step, -step))
  expect reasons(before, after, tolerance) == [:jumps]
}
