#!/bin/sh
# Runs large inputs through the built program, $PROGRAM. It runs in an empty folder.
set -eu

# An oval of four cubic curves whose points miss its extrema. It runs clockwise if `way` is -1.
oval='
function point(x, y, r, way, angle, lead) {
  return sprintf(" %.4f %.4f", x + r * (cos(angle) - lead * sin(angle)),
    y + way * r * (sin(angle) + lead * cos(angle)))
}
function oval(x, y, r, way,    i, from, to) {
  print "move" point(x, y, r, way, 0.3, 0)
  for (i = 0; i < 4; i++) {
    from = 0.3 + i * 1.5707963
    to = 0.3 + (i + 1) % 4 * 1.5707963
    print "cubic" point(x, y, r, way, from, 0.55) point(x, y, r, way, to, -0.55) point(x, y, r, way, to, 0)
  }
  print "close"
}'

# Takes a number of glyphs and an awk program that draws them. Checks that all are normalized, and
# that a second run changes nothing.
check() {
  awk "$oval BEGIN { $2 }" > in
  "$PROGRAM" in -o out 2> report || { tail report; exit 1; }
  [ "$(grep -c 'strays at most' report)" = "$1" ]
  if grep -qF . out; then echo "a coordinate isn't whole"; exit 1; fi
  "$PROGRAM" out -t 0 -o again 2> report
  cmp out again
}

# A font in which one glyph in a hundred is a hairline that needs the search.
glyphs=${GLYPHS:-10000}
check "$glyphs" 'for (g = 0; g < '"$glyphs"'; g++) {
  print "glyph o" g
  r = 200 + g / 331
  oval(g / 997, g / 1009, r, 1)
  oval(g / 997, g / 1009, r - (g % 100 ? 60.3 : 0.8), -1)
}'

# One glyph with 20,000 segments.
check 1 'print "glyph halftone"
  for (d = 0; d < 2500; d++) oval(d % 50 * 20.1, int(d / 50) * 20.1, 7.3, 1)'

# Contours that coincide, near the limit of the coordinates.
check 1 'print "glyph huge"; oval(0.3, 0.2, 850000, 1); oval(0.3, 0.2, 850000, 1)'
