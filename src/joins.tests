import ./drawing { draw, split_figure }
import ./grid

// The bend of an outline that arrives along the x axis, and leaves toward this point.
fn bend_toward(x: Int, y: Int) -> Angle {
  bend_between(Point { x: -7, y: 0 }, Point { x: 0, y: 0 }, Point { x, y })
}

test bend_toward {
  5, 0                 => 0
  1_000_000_000_000, 1 => 0.1
  1000, 34             => 2
  1000, -35            => 2.1
  3, 3                 => 45
  0, -9                => 90
  -3, 3                => 135
  -1, 0                => 180
}

// The bend at the start of each piece that's left on the nearest grid points, or - for a corner.
fn bends(commands: Str, limit: Angle = 2) -> Text {
  drawn = draw(commands)
  rounded = grid.nearest_figure(split_figure(drawn))
  smooth = Joins.of(drawn, limit, gap: 0)
  kept = rounded.indexes().filter(piece => not rounded.pieces[piece].is_point)
  kept.map(piece => smooth.bend_before(rounded, piece).map(bend => "{bend}") else "-").join(" ")
}

test "a join is smooth if it has a curve, and is drawn within the limit" {
  expect bends("move 0 0; line 38 17; quad 45.6 20.4 49 42; line 0 42; close") == "- 3.6 - -"
  expect bends("move 0 0; line 4 1.6; line 10 4; line 0 20; close") == "- - - -"

  bent = "move 0 0; line 100 0; quad 200 3.5 200 50; close"
  expect bends(bent, 2) == "- - -" and bends(bent, 2.1) == "- 2.3 -"
}

test "a contour's start is a join, and a handle that lies on a join is passed over" {
  expect bends("move 50 0; cubic 50.4 0 60 5 60 20; line 0 20; line 0 0; close") == "26.6 - - -"
  expect bends("move 0 0; cubic 0 9 9 9 9 9; cubic 9 9 9 9 90 9.6; close") == "- 0.8 -"
}

test "a segment that's drawn with no length is passed over" {
  expect bends("move 0 0; line 38 17; line 38 17; quad 45.6 20.4 49 42; close") == "- 3.6 -"
  expect bends("move 0 0; line 4 1.6; quad 4 1.6 4 1.6; line 10 4; line 0 9; close") == "- - - -"
  expect bends("move 3 3; quad 3 3 3 3; close") == ""
}

test "the ends of a dropped segment are one join, which isn't smooth if either was a corner" {
  expect bends("move 0 0; line 99.7 0; quad 100 0 100 0.3; line 100 50; close") == "- 90.0 -"
  expect bends("move 0 9; line 99.7 0; quad 100 0 100 0.3; line 100 50; close") == "- - -"
  expect bends("move 0 0; line 99.7 0; quad 100 0 100 0.3; line 90 50; close") == "- - -"
  expect bends("move 100 0.3; line 100 50; line 0 9; line 99.7 0; quad 100 0 100 0.3; close")
    == "- - -"
}

test "a join that's left is smooth if one that became it was, and the rest were straight" {
  rest = "line 38 17; quad 45.6 20.4 49 42; line 0 42; close"
  expect bends("move 0 0; line 37.8 16.91; {rest}") == "- 3.6 - -"
  expect bends("move 0 0; line 37.62 16.83; line 37.81 16.915; {rest}") == "- 3.6 - -"
  expect bends("move 37.8 16.91; {rest.replace("close", "line 0 0; close")}") == "3.6 - - -"
  expect bends("move 49 42; quad 45.6 20.4 38 17; line 37.8 16.91; line 0 0; close") == "- 3.6 -"

  // The lines bend by just over 2.7 degrees.
  expect bends("move 0 2; line 37.8 16.91; {rest}", 2.7) == "- - - -"
  expect bends("move 0 2; line 37.8 16.91; {rest}", 2.8) == "- 1.0 - -"

  // Neither join has a curve.
  expect bends("move 0 0; line 3.9 1.56; line 4 1.6; line 10 4; line 0 20; close") == "- - - -"
}

test "an added point is smooth, even at the tip of a hairpin" {
  expect bends("move 0 0; quad 50 100 100 0; close") == "- 0.0 -"
  expect bends("move 0 0; quad 100 0.1 0 0.2; close") == "- 180.0"
}

test "a cusp is a corner" {
  curve = each(
    "cubic 100 100 0 100 100 0",
    "cubic 100.000003 100 0 100 100.000003 0",
    "cubic 0 200 -100 100 100 100",
    "quad 20 0 10 0",
    "quad 60 20 30 10",
    "quad 60.001 20 30 10",
  )
  expect bends("move 0 0; {curve}; line 33 -50; close") == "- - - -"
}

test "an extremum that's a hair from a smooth join doesn't make it a corner" {
  expect bends("move -50 0; line 0 0; cubic 0 0 5 -0.000001 10 50; close") == "- 0.0 -"
  expect bends("move -50 1; line 0 0; quad 50 -0.000001 100 100; close") == "- 1.2 -"
}

test "a join is found beyond any number of pieces with no length" {
  shape =
    Figure.of(draw("move 0 0; line 9 0; line 9 0; line 9 0; line 0 9; close; move 1 1; close"))
  expect with_next_joins(shape, [0, 1, 5]) == [0, 1, 2, 3, 5]
}
