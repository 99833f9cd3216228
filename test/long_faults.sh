#!/bin/sh
# Has the built program, $PROGRAM, mend faults that run along many segments. Each takes a second or
# two. It runs in an empty folder.
set -eu

# A level edge of this many points, which runs leftward if `way` is -1.
edge='
function edge(count, y, way,    i) {
  for (i = 0; i < count; i++) print "line", 5 * (way > 0 ? i : count - 1 - i), y
}'

# Takes a name and an awk program that draws the contours of one glyph.
check() {
  awk "$edge BEGIN { print \"glyph $1\"; $2 }" > in
  timeout 60 "$PROGRAM" in -o out || { echo "$1 wasn't normalized within a minute"; exit 1; }
}

# A channel between two contours, which the nearest points close.
check channel 'print "move 0 -50"; edge(1000, 0.1, 1); print "close"
  print "move 0 50"; edge(1000, 0.4, 1); print "close"'

# A slit in one contour.
check slit 'print "move -50 -50"; print "line 0 -50"; edge(1000, 0.1, 1); edge(1000, 0.4, -1)
  print "line 0 50"; print "line -50 50"; print "close"'

# A hairline, which the nearest points flatten.
check hairline 'print "move -5 0.1"; edge(1000, 0.1, 1); edge(1000, 0.4, -1); print "close"'

# A contour that's drawn twice, so that no piece of it shows which side of the other it's on.
check twice 'for (n = 0; n < 2; n++) { print "move 0 50"; edge(20000, 0.1, 1); print "close" }'

# A row of holes of this height, each of which is a loop of the contour's lower edge.
holes() {
  check "$1" 'print "move 0 0.1"
    for (x = 10; x <= 10 * '"$2"'; x += 10) {
      print "line", x, 0.1; print "line", x - 3, '"$3"'
      print "line", x + 3, '"$3"'; print "line", x, 0.1
    }
    print "line", x, 0.1; print "line", x, 50; print "line 0 50"; print "close"'
}

holes flattening 1000 0.4
holes near_enough_to_hop 5000 0.8
