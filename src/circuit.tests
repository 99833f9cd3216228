import ./drawing { draw }

fn winding_of(commands: Str, x: F64, y: F64, margin: F64) -> Int? {
  shape = Figure.of(draw("{commands}; close"))
  Circuit.whole(shape.spans[0]).winding(shape, Vector { x, y }, margin)
}

test "a point's side of a curve is known once it's beyond the margin" {
  margin = each(0.001, 1e-8)
  arch = "move 0 0; quad 50 100 100 0"
  expect winding_of(arch, 50.0, 50.0 - 1.01 * margin, margin) == -1
  expect winding_of(arch, 50.0, 50.0 + each(-0.99, 0.0, 0.99) * margin, margin) is none
  expect winding_of(arch, 50.0, 50.0 + 1.01 * margin, margin) == 0
}

test "a point that's level with a corner or an edge is on one side" {
  step = "move 0 0; line 9 0; line 12 4; line 9 8; line 6 8; line 6 12; line 0 12"
  expect winding_of(step, 3.0, each(4.0, 8.0), 0.001) == 1
  expect winding_of(step, -3.0, each(0.0, 4.0, 8.0, 12.0), 0.001) == 0
}

test "a long path has the same sides, whichever way is shortest out of it" {
  steps = List.filled_by(40, i => "line {i + 1} 0").join("; ")
  long = "move 0 0; {steps}; line 40 40; line 30 40; line 20 30; line 10 40; line 0 40"
  for (x, y) in [(2.0, 20.0), (38.0, 30.0), (20.0, 2.0), (10.0, 38.0), (20.0, 29.0)] {
    expect winding_of(long, x, y, 0.001) == 1
  }

  for (x, y) in [(-2.0, 0.0), (42.0, 40.0), (20.0, -2.0), (20.0, 31.0), (50.0, 50.0)] {
    expect winding_of(long, x, y, 0.001) == 0
  }
}

test "the thinnest whole triangle has an inside" {
  sliver = "move -1000000 -1000000; line 999999 999998; line 1000000 999999"
  expect winding_of(sliver, 999_999.0, 999_998.0 + 2.5e-7, 1e-8) == 1
  expect winding_of(sliver, 999_999.0, 999_998.0 + 7.5e-7, 1e-8) == 0
}
