import ./outline { Axis }

// Counts the steps that a point can take, starting from the grid point that's nearest to it.
fn steps_allowed(axis: Axis, way: Int, reach: Int) -> Int {
  ideal = [Point { x: 7_400_000, y: -2_400_000 }]
  var points: Arrangement = [grid.nearest_point(ideal[0])], steps = 0
  while shifted(points, [Shift { point: 0, axis, way }], ideal, reach) is some(moved) {
    points = moved
    steps += 1
  }

  steps
}

test "a point can go as far as the reach in each direction, and no farther" {
  reach = each(0..4)
  expect steps_allowed(each(Axis.all), each(-1, 1), reach) == reach
}
