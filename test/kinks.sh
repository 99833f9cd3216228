#!/bin/sh
# Has the built program, $PROGRAM, keep the joins of large inputs smooth. It runs in an empty folder.
set -eu

# A slanted, lumpy ring of 16 curves with smooth joins, as a TrueType font would draw it.
ring='
function point(x, y) { return sprintf(" %.3f %.3f", x + 0.2126 * y, y) }
function toward(i, j, share) { return point(X[i] + (X[j] - X[i]) * share, Y[i] + (Y[j] - Y[i]) * share) }
function ring(n, x, y,    i, r, before, after) {
  for (i = 0; i < 16; i++) {
    r = (60 + n % 97) * (1 + 0.1 * sin(n + 5 * i))
    X[i] = x + r * cos(n + i * 0.3927)
    Y[i] = y + r * sin(n + i * 0.3927)
  }
  print "move" toward(15, 0, 0.5)
  for (i = 0; i < 16; i++) {
    before = (i + 15) % 16
    after = (i + 1) % 16
    if (kind == "quad") print kind toward(i, i, 0) toward(i, after, 0.5)
    else print kind toward(i, before, 1 / 6) toward(i, after, 1 / 6) toward(i, after, 0.5)
  }
  print "close"
}'

# Takes options, and prints how many glyphs are normalized.
count() {
  timeout 60 "$PROGRAM" in -o out "$@" 2> report || [ $? = 1 ]
  grep -c 'kinks at most' report
}

# Takes a kind of curve, and how many of 500 glyphs have to be normalized.
check_font() {
  awk -v kind="$1" "$ring"' BEGIN { for (n = 0; n < 500; n++) { print "glyph g" n; ring(n, 0, 0) } }' > in
  [ "$(count --kink 2 --reach 0)" -lt 25 ] || { echo "too few $1 glyphs need mending"; exit 1; }
  [ "$(count --kink 2)" -ge "$2" ] || { tail -1 report; exit 1; }
  [ "$(count --kink 2 --allow-kinks)" = 500 ] || { tail -1 report; exit 1; }
}

check_font cubic 485
check_font quad 475

# One glyph with 20,000 segments.
awk -v kind=quad "$ring"' BEGIN {
  print "glyph rings"; for (n = 0; n < 1000; n++) ring(n, n % 30 * 400, int(n / 30) * 400)
}' > in
[ "$(count --kink 2 --allow-kinks)" = 1 ]

# A kink that can't be mended, at the end of a level edge of 20,000 points.
awk 'BEGIN {
  print "glyph edge\nmove 0 0"; for (i = 1; i < 20000; i++) print "line", 5 * i, 0
  print "line 99999.9 0\nquad 100000 0 100000 0.1\nline 100000 50\nline 0 50\nclose"
}' > in
[ "$(count --kink 2 -t 0.2 --allow-kinks)" = 1 ]
grep -q 'kinks by 90.0 degrees' report
