import ./drawing { draw }
import ./figure { Figure }
import ./grid
import ./surveying { ask_surveys }

// Whether the nearest grid points have the first contour's holes come to fill it.
fn is_filled(commands: Str) -> Bool {
  original = Figure.of(draw("{commands}; close"))
  rounded = grid.nearest_figure(original)
  ask_surveys(original, rounded, (before, after) => new_filling(0, before, after) is not none)
}

const square = "move 0 0; line 300 0; line 300 300; line 0 300; close"

// Draws a hole in the square from its corner at the origin.
fn fills_square(commands: Str) -> Bool { is_filled("{square}; move 0 0; {commands}") }

test fills_square {
  "line 0.4 299.6; line 299.6 299.6; line 299.6 0.4"                       => true
  "line 0.4 99; line 0.4 299.6; line 299.6 299.6; quad 299.6 99 299.6 0.4" => true
  "line -0.2 300.2; line 299.6 299.6; line 299.6 0.4"                      => true  // It pokes out as drawn.
  "line -0.6 299.6; line 299.6 299.6; line 299.6 0.4"                      => true  // It still pokes out.
  "line 299.6 0.4; line 299.6 299.6; line 0.4 299.6"                       => false  // It runs the same way.
  "line 0.4 299.6; line 299.6 299.6; line 299.6 1.4; line 298.6 0.4"       => false  // A corner is left.
}

fn fills_frame_of(width: F64) -> Bool {
  far = 300.0 - width
  fills_square("line {width} {far}; line {far} {far}; line {far} {width}")
}

test "holes that were drawn filling it, to within a thousandth, may stay so" {
  expect not fills_frame_of(each(0.0, 0.0005, 0.001))
  expect fills_frame_of(0.0011)

  // This hairline tapers, and is only that wide at one end.
  expect fills_square("line 0 300; line 300 300; line 299.9989 0")
}

test "holes can fill it together, even if they overlap" {
  left = "line 0.4 299.6; line 200 299.6; line 200 0.4; close"
  for (x, is_full) in [(100.0, true), (200.3, true), (201.0, false)] {
    right = "move {x} 0.4; line {x} 299.6; line 299.6 299.6; line 299.6 0.4"
    expect fills_square("{left}; {right}") == is_full
  }
}

// Two holes have sloping edges that cross by the square's top, and leave this much of it bare.
fn fills_but_for(width: Int) -> Bool {
  left = "line 0.4 299.6; line 200 299.6; line 299.6 200; line 299.6 0.4; close"
  right = "move {200 + width} 299.6; line 299.6 299.6; line 299.6 0.4; line 100 0.4; line 100 200"
  fills_square("{left}; {right}")
}

test fills_but_for {
  0 => true
  1 => false
}

test "a hole that was drawn filling it doesn't excuse another" {
  exact = "line 0 300; line 300 300; line 300 0; close; move 0 0"
  expect fills_square("{exact}; line 0.4 299.6; line 299.6 299.6; line 299.6 0.4")
  expect not fills_square("{exact}; line 0.4 299.6; line 200 200; line 299.6 0.4")
}

test "a contour isn't a hole of the one that it surrounds" {
  diamond = "move 150 -0.3; line 0 150; line 150 300; line 300 150; close"
  expect not is_filled("{diamond}; {square.trim_suffix("; close")}")
}

test "a curved frame and a crossed one can be filled" {
  expect is_filled(
    each(
      "move 0 0; quad 90 0 90 90; quad 0 90 0 0; close; move 0 0; quad 0.4 89.6 89.8 89.8; quad 89.6 0.4 0 0",
      "move 0 0; line 90 90; line 90 0; line 0 90; close; move 0 0; line 0.3 89.6; line 89.7 0.4; line 89.7 89.6",
    )
  )
}
