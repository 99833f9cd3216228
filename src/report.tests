import ./drawing { draw }
import ./normalizer { normalized_as }

test "large counts are all written with commas" {
  contours = draw("move 0 0; close;".repeat(1200))
  glyph = Glyph { name: "dots", contours, surroundings: [] }
  expect glyph_lines(glyph, normalized_as(contours, deviation: 0))
    == ["dots: strays at most 0.000, 1,200 segments (was 1,200)"]

  outcomes =
    List.filled(1462, normalized_as([], deviation: 0)) + List.filled(1538, Outcome.refused([]))
  expect summary(outcomes) == "1,462 glyphs normalized, 1,538 left unchanged"
}
