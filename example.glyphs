# The arch has no point at its top.
glyph arch
  move 0 0
  quad 50.4 101.4 100 0
  close

# The nearest grid points would close up the left wall.
glyph frame
  move 0.6 0
  line 50 0
  line 50 50
  line 0.6 50
  close
  move 1.2 9
  line 1.2 40
  line 40 40
  line 40 9
  close
