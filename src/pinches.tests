import ./drawing { draw, split_figure }

// Returns where each pinch is, to the nearest unit.
fn pinches_of(commands: Str) -> Text {
  drawn = draw("move 0 0; {commands}; close")
  original = split_figure(drawn)
  places = among(contacts.find(original, original.indexes()), original, drawn).map(pinch => {
    at = pinch.from.at(original)
    expect at.distance(pinch.to.at(original)) <= 2.0 * contact_distance
    "{at.x.round() + 0.0} {at.y.round() + 0.0}"
  })

  places.join("; ")
}

test pinches_of {
  "line 9 0; line 9 9; line 0 0; line -9 0; line -9 -9"        => "0 0"
  "line 9 0; line 9 9; line 0 0; line 0 0; line -0.0002 0; line -9 0; line -9 -9" => "0 0"
  "line 9 0; line 9 9; line 5 0; line 0 9"                     => "5 0"
  "line 8 0; line 8 8; quad 4 -8 0 8"                          => "4 0"  // At an extremum.
  "line 8 80; line 8 88; quad 4 32 0 8"                        => "4 40"  // In the middle of two pieces.
  "line 9 9; line 9 0; line 0 9"                               => ""  // A crossing.
  "line 9 0; line 9 9; line 0 0; line -9 -9; line -9 0"        => ""  // A crossing at a corner.
  "line 9 0; line 9 9; line 6 0; line 5 0; line 0 9"           => ""  // A shared edge.
  "line 20 0; line 9 0; line 0 9"                              => ""  // A spike.
  "line 9 0; line 9 9; close; move 0 0; line -9 0; line -9 -9" => ""  // Two contours.
}

test "an extremum that's close to a tangent pinch doesn't make it a shared edge" {
  hole = "quad 50 -0.1 100 19.5; line 60 -9; line 0 0"
  expect pinches_of("{hole}; line 0 -50; line 120 -50; line 100 20; quad 50 -0.1 0 0") == "0 0"
}
