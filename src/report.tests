import ./drawing { draw }

test "large counts are all written with commas" {
  contours = draw("move 0 0; close;".repeat(1200))
  glyph = Glyph { name: "dots", contours, surroundings: [] }
  expect glyph_lines(glyph, :normalized(contours, 0, none, false))
    == ["dots: strays at most 0.000, 1,200 segments (was 1,200)"]

  outcomes = List.filled(1462, Outcome.normalized([], 0, none, false))
    + List.filled(1538, Outcome.refused([]))
  expect summary(outcomes) == "1,462 glyphs normalized, 1,538 left unchanged"
}
