#!/bin/sh
# Has the built program, $PROGRAM, check and mend the regions of large glyphs. Each takes a few
# seconds at most. It runs in an empty folder.
set -eu

# Takes a name and an awk program that draws the contours of one glyph.
check() {
  awk "function at(command, x, y) { printf \"%s %.5f %.5f\\n\", command, x, y }
    BEGIN { print \"glyph $1\"; $2 }" > in
  timeout 60 "$PROGRAM" in -o out || { echo "$1 wasn't normalized within a minute"; exit 1; }
}

# As check, for a glyph that's refused on its nearest points with these words.
check_mended() {
  check "$1" "$3"
  "$PROGRAM" in --reach 0 -o out 2>&1 | grep -q "$2" || { echo "$1 had no fault to mend"; exit 1; }
}

check_mended slivers 'would overlap' 'for (y = 0; y < 10000; y += 10) {
    at("move", 0, y); at("line", 200, y); at("line", 400, y + 0.6); print "close"
    at("move", 0, y); at("line", 200, y + 0.4); at("line", 400, y + 1.4); print "close"
  }'

# A frame whose hole shares an edge of 5,000 segments with it.
check_mended frame 'filled by its holes' 'at("move", 0, 50)
  for (i = 0; i <= 5000; i++) at("line", 5 * i, 0)
  at("line", 25000, 50); print "close"; at("move", 0.4, 49.6); at("line", 25000, 50)
  for (i = 5000; i >= 0; i--) at("line", 5 * i, 0)
  print "close"'

check_mended spikes 'other side of the rest' 'at("move", -20, 40); at("line", 9100, 40)
  for (x = 9000; x > 0; x -= 30) {
    at("line", x + 20.32, 0.44); at("line", x + 0.5, 1); at("line", x + 6.57, 0.76)
    at("line", x + 1.45, 0.93); at("line", x + 6.82, 0.14); at("line", x + 0.49999, 1)
    at("line", x, -20)
  }
  at("line", -20, -20); print "close"'

# A square that was drawn filled by 2,500 holes.
check panes 'print "move 0 0\nline 500 0\nline 500 500\nline 0 500\nclose"
  for (x = 0; x < 500; x += 10) for (y = 0; y < 500; y += 10) {
    at("move", x, y); at("line", x, y + 10); at("line", x + 10, y + 10); at("line", x + 10, y)
    print "close"
  }'

# Two contours that share a zigzag of 20,000 points.
check seam 'for (y = -50; y <= 50; y += 100) {
    at("move", 100000, y); at("line", 0, y)
    for (i = 0; i < 20000; i++) at("line", 5 * i + 0.1, i % 2 * 3 + 0.1)
    print "close"
  }'

# A chain of 3,000 beads, so that the loops on both sides of most pinches are long.
check beads 'at("move", 0.1, 0.1)
  for (x = 0; x < 30000; x += 10) { at("line", x + 5, -4); at("line", x + 10.1, 0.1) }
  for (x = 29990; x >= 0; x -= 10) { at("line", x + 5, 4); at("line", x + 0.1, 0.1) }
  print "close"'

# A hundred edges that cross at one point.
check pinwheel 'for (i = 0; i < 100; i++) {
    r = i % 2 ? 3000 : -3000; x = int(r * cos(i * 0.0314)); y = int(r * sin(i * 0.0314))
    at(i ? "line" : "move", x, y); at("line", -x, -y)
  }
  print "close"'
"$PROGRAM" in -t 0 --reach 0 | cmp - out
