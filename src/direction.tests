import ./drawing { draw }
import ./outline { unit }

fn direction_of(commands: Str) -> Direction { of(draw(commands)[0]) }

test direction_of {
  "move 0 0; line 1 0; line 0 1; close"                   => :counterclockwise
  "move 0 0; line 0 1; line 1 0; close"                   => :clockwise
  "move 0 0; quad 5 5 10 0; close"                        => :clockwise
  "move 0 0; cubic 9 0 0 9 0 0; close"                    => :counterclockwise
  "move 5 5; close"                                       => :flat
  "move 0 0; line 0.1 0.3; line 0.2 0.6; close"           => :flat
  "move 0 0; line 9 1; line 9 0; line 0 1; close"         => :balanced
  "move 1e6 1e6; line -1e6 -1e6; line 0 -0.000001; close" => :counterclockwise
}

test "the curve decides, and not its control polygon" {
  // The handle is above the triangle's apex, but the curve encloses less than the triangle does.
  expect direction_of("move 0 0; quad 5 12 10 0; line 5 10; close") == :counterclockwise
}

fn area_of(commands: Str) -> i128 {
  contour = draw(commands)[0]
  (swept_area(contour.controls(0)) + swept_area(contour.controls(1))) / (60 * unit * unit)
}

test "areas agree with calculus, away from the origin" {
  // A parabola fills two thirds of its box, and this arch three fifths of its control polygon.
  expect area_of("move 37 11; quad 22 71 7 11; close") == 600
  expect area_of("move 37 11; cubic 27 51 17 51 7 11; close") == 600
  expect area_of("move 17 11; cubic 17 21 7 21 7 11; close") == 60
}
