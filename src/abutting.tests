import ./drawing { draw }
import ./surveying { ask_surveys }

// Whether a change to two contours gives them a new overlap.
fn comes_to_overlap(before: Str, after: Str) -> Bool {
  (original, rounded) = (Figure.of(draw(before)), Figure.of(draw(after)))
  found = contacts.find(original, original.indexes())
  meeting = pairs(original, found, [original.direction(0), original.direction(1)])
  ask_surveys(
    original,
    rounded,
    (was, now) => meeting.any(pair => pair.new_overlap(was, now) is not none),
  )
}

const sliver = "move 0 0; line 200 0; line 400 1; close"

fn lands_on_sliver(commands: Str) -> Bool {
  comes_to_overlap("{sliver}; move 0 0; {commands}; close", "{sliver}; {sliver}")
}

test lands_on_sliver {
  "line 200 0.6; line 400 1.4"     => true   // They meet at a point.
  "line 200 0.5; line 400 1.4"     => true   // They share an edge.
  "line 200 0.49995; line 400 1.4" => true   // That's still a touch.
  "line 200 0.499; line 400 1.4"   => false  // They overlapped already.
  "line 200 0.6; line 400 1.2"     => true   // A stroke with no area lies beside it.
  "line 200 0.2; line 300 0.3"     => false  // A stroke reaches into it.
  "line 200 0; line 400 1"         => false  // It's drawn twice.
}

test "curves can land on each other too" {
  crescent = "move 0 0; quad 100 0 100 100; quad 99 1 0 0; close"
  beside = "move 0 0; quad 98.8 1.2 100 100; quad 98.6 1.4 0 0; close"
  expect comes_to_overlap("{crescent}; {beside}", "{crescent}; {crescent}")
  expect not comes_to_overlap(
    "{crescent}; {beside}",
    "{crescent}; move 0 0; quad 99 1 100 100; quad 98 2 0 0; close",
  )
}

test "an overlap is found however thin it is, unless it was there already" {
  needle = "move 0 0; line 900000 899999; line 900001 900000; close"
  beside = "move 0 0; line 899999.6 899999; line 900000.6 900000; close"
  expect comes_to_overlap("{needle}; {beside}", "{needle}; {needle}")
  expect not comes_to_overlap("{needle}; {needle}", "{needle}; {needle}")
}

test "one lobe of a contour may not land on its neighbor" {
  body = "line 0 0; line -50 -9; line -50 9; close"
  expect comes_to_overlap(
    "{sliver}; move 0 0; line 200 0.6; line 400 1.4; {body}",
    "{sliver}; move 0 0; line 200 0; line 400 1; {body}",
  )
}

test "strokes that cross may both gain a sliver of ink" {
  expect not comes_to_overlap(
    "move 0 0; line 50 50.4; line 100 100.8; close; move 0 90; line 50 40.4; line 100 -9.2; close",
    "move 0 0; line 50 50; line 100 101; close; move 0 90; line 50 40; line 100 -9; close",
  )
}
