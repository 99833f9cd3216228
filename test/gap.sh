#!/bin/sh
# Has the built program, $PROGRAM, keep stubs out of large inputs. It runs in an empty folder.
set -eu

# A ring of 8 curves, which is turned so that its extrema fall a unit or two from its points.
ring='
function point(x, y, r, angle, lead) {
  return sprintf(" %.3f %.3f", x + r * (cos(angle) - lead * sin(angle)),
    y + r * (sin(angle) + lead * cos(angle)))
}
function ring(n, x, y,    i, r, turn, from, to, handles) {
  r = 40 + n % 97 * 1.01
  turn = (n % 2 ? 1 : -1) * (0.7 + n % 19 / 10) / r
  print "move" point(x, y, r, turn, 0)
  for (i = 0; i < 8; i++) {
    from = turn + i * 0.7853982
    to = turn + (i + 1) % 8 * 0.7853982
    if (kind == "quad") handles = point(x, y, r, from, 0.4142)
    else handles = point(x, y, r, from, 0.2652) point(x, y, r, to, -0.2652)
    print kind handles point(x, y, r, to, 0)
  }
  print "close"
}'

# Takes a pattern and options, and prints how many lines of the report have that pattern.
count() {
  pattern=$1
  shift
  timeout 100 "$PROGRAM" in -o out "$@" 2> report || { tail -1 report >&2; exit 1; }
  grep -c -- "$pattern" report || true
}

glyphs=${GLYPHS:-500}
for kind in cubic quad; do
  awk -v kind=$kind -v glyphs="$glyphs" "$ring"' BEGIN {
    for (n = 0; n < glyphs; n++) { print "glyph g" n; ring(n, n / 331, n / 997) }
  }' > in
  [ "$(count ' 8 segments')" = 0 ] || { echo "some $kind glyphs have no stubs to lose"; exit 1; }
  [ "$(count ' 8 segments' --gap 3)" -ge $((glyphs * 9 / 10)) ] || { echo "$kind stubs"; exit 1; }

  # No extremum is left without a point.
  "$PROGRAM" out -t 0 -o again 2> report
  cmp out again
done

# One glyph with 20,000 segments.
awk -v kind=quad "$ring"' BEGIN {
  print "glyph rings"; for (n = 0; n < 2500; n++) ring(n, n % 50 * 300, int(n / 50) * 300)
}' > in
[ "$(count '20,000 segments' --gap 3)" = 1 ]

# One glyph with 2,000 near extrema that are too deep to round away.
awk 'BEGIN {
  print "glyph scallops\nmove 0 0"
  for (x = 0; x < 60000; x += 30) print "quad", x + 15, -20, x + 30, 0
  print "line 60000 50\nline 0 50\nclose"
}' > in
[ "$(count 'normalized without --gap' --gap 50 --kink 2)" = 1 ]
"$PROGRAM" in --kink 2 2> report | cmp - out
