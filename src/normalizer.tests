import ./drawing { draw }

fn nearest_only(commands: Str, tolerance: Distance = 1) -> Outcome {
  normalize(draw(commands), Limits { tolerance })
}

fn reasons(outcome: Outcome) -> List<Reason> {
  :refused(obstacles) = outcome else return []
  obstacles.map(obstacle => obstacle.reason)
}

fn contours_of(outcome: Outcome) -> List<Contour> {
  :normalized(contours, _) = outcome else panic("refused: {outcome}")
  contours
}

test "rounds each point, and reports the farthest" {
  expect nearest_only("move 0.3 0.4; line 100 0; line 100 99.9; line 0 100; close")
    == :normalized(draw("move 0 0; line 100 0; line 100 100; line 0 100; close"), 0.5)
}

test "adds a point at an extremum" {
  expect contours_of(nearest_only("move 0 0; quad 50.4 101.4 100 0; close"))
    == draw("move 0 0; quad 25 51 50 51; quad 75 51 100 0; close")
}

test "an extremum that rounds onto a point is merged with it" {
  expect contours_of(nearest_only("move 0 0; quad 50 -0.1 100 100; close"))
    == draw("move 0 0; quad 50 0 100 100; close")
}

test "a glyph that's already normal is kept, even with no tolerance" {
  drawing = "move 0 0; cubic 55 0 100 45 100 100; line 0 100; close; move 7 50; close"
  expect nearest_only(drawing, 0) == :normalized(draw(drawing), 0)
  expect nearest_only("", 0) == :normalized([], 0)
}

test "straying by exactly the tolerance is allowed" {
  drawing = "move 0 0; line 100.3 0; line 100.3 100; line 0 100; close"
  expect reasons(nearest_only(drawing, 0.3)) == []
  expect reasons(nearest_only(drawing, 0.299)).has(:too_far(0.3))
}

test "a curve that strays only between its ends is refused" {
  :refused([obstacle]) = nearest_only("move 0 0; quad 50.4 49.6 100 100; line 0 100; close", 0.2)
    else panic("one obstacle")
  expect obstacle.reason == :too_far(0.283) and obstacle.origin == Origin { contour: 0, segment: 0 }
  expect obstacle.at.distance(Vector { x: 50.0, y: 50.0 }) < 1.0
}

test "a contour that would flip or flatten is refused" {
  expect reasons(nearest_only("move 0 0.4; line 10 1.4; line 4 0.9; close")) == []
  expect reasons(nearest_only("move 0 0.4; line 10 1.4; line 4 0.6; close")).has(:loses_direction)
  expect reasons(nearest_only("move 0 0; line 9 0; line 5 0.4; close")).has(:loses_direction)
}

test "a curve that would gain an extremum is refused" {
  expect reasons(nearest_only("move 0 0; cubic 10.6 30 0.4 60 10.4 90; line -9 90; close"))
    == [:turns_back]
}

test "the exact check refuses a lost contour, a flip, a fraction and a missing extremum" {
  before = draw("move 0 0; line 9 0; line 0 9; close")
  expect keeps_exact_rules(before, before)
  expect not keeps_exact_rules(
    before,
    draw(
      each(
        "",
        "move 0 0; line 0 9; line 9 0; close",
        "move 0 0; line 9 0.5; line 0 9; close",
        "move 0 0; quad 4.5 0 9 0; line 0 9; close",
        "move 0 0; quad 4 -1 9 0; line 0 9; close",
      )
    ),
  )
}
