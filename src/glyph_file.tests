const sample = """
  # A font
  glyph D
    move 0 0.5
    # the stem
    line 0 100
    quad 50 100 50.25 50
    cubic 50 20 3e1 -0 10 0
    close

  glyph space
  """

test "reads each kind of segment, and closes the contour with a line" {
  file = parse(sample)
  expect file.glyphs.map(glyph => glyph.name) == ["D", "space"]
  expect file.glyphs[0].segment_lines == [[5, 6, 7, 8]]
  [contour] = file.glyphs[0].contours else panic("one contour")
  expect contour.segments.map(segment => segment.handles.size) == [0, 1, 2, 0]
  expect contour.controls(3) == [Point { x: 10 * unit, y: 0 }, Point { x: 0, y: 500_000 }]
}

test "keeps the source of every line" {
  file = parse(sample)
  expect file.preamble + file.glyphs.map(glyph => glyph.source).join("") == sample + "\n"
}

test "a rewritten glyph keeps its comments" {
  glyph = parse(sample).glyphs[0]
  expect glyph.text_with(glyph.contours) == """
    glyph D
      # the stem
      move 0 0.5
      line 0 100
      quad 50 100 50.25 50
      cubic 50 20 30 0 10 0
      close


    """
}

test "what's written reads back the same" (contours: List<Contour>) {
  text = "glyph a\n" + contours.map(contour => contour_text(contour)).join("")
  expect parse(text).glyphs[0].contours == contours
}

test "accepts a byte-order mark and CR LF" {
  expect parse("\u{feff}glyph a\r\nmove 1 2\r\nclose\r\n").glyphs[0].contours.size == 1
}

test parse_coordinate {
  "0.30000000000000004" => 300_000
  "-1000000"            => -1_000_000_000_000
  "1000000.001"         => none
  "1e999"               => none
  "nan"                 => none
  "1,5"                 => none
}

fn error_in(text: Str) -> (Int, Problem)? {
  _ = parse(text) catch e { return (e.line, e.problem) }
  none
}

test error_in {
  ""                            => none
  "glyph a\narc 1 2"            => (2, :unknown_command)
  "glyph a b"                   => (1, :bad_name)
  "move 0 0"                    => (1, :no_glyph)
  "glyph a\nline 1 2"           => (2, :no_move)
  "glyph a\nclose"              => (2, :no_move)
  "glyph a\nmove 0 0\nline 1 1" => (2, :not_closed)
  "glyph a\nmove 0 0\nmove 1 1" => (2, :not_closed)
  "glyph a\nmove 0 0\nglyph b"  => (2, :not_closed)
  "glyph a\nmove 0 0\nquad 1 1" => (3, :wrong_count)
  "glyph a\nmove 0 x"           => (2, :bad_number)
}

test "a comment doesn't swallow a file whose lines end with CR alone" {
  expect parse("# A font\rglyph a\rmove 0.5 0\rclose\r") fails SyntaxError { line: 1, .. }
}

test "a CR may be among a line's leading or trailing white space, and a copied line keeps it" {
  glyph = parse("glyph a\r\r\n\r# c\r \n\rmove 1 2\r\r\nclose\r").glyphs[0]
  expect glyph.source == "glyph a\r\n\r# c\r \n\rmove 1 2\r\nclose\r\n"
  expect glyph.text_with(glyph.contours) == "glyph a\r\n\r# c\r \n  move 1 2\n  close\n"
  expect error_in("glyph a\nmove 1\r2\nclose") == (2, :bad_line_end)
}

table LineEnd | text: Str {
  lf          | "\n"
  cr_lf       | "\r\n"
  cr          | "\r"
}

test "whatever ends each line, no command is passed over" (ends: [LineEnd; 6]) {
  lines = ["# A font", "glyph a", "move 0 0", "# the stem", "line 0 9", "close"]
  text = List.filled_by(6, i => "{lines[i]}{ends[i].text}").join("")
  file = parse(text) catch _ {
    expect ends.has(:cr)
    return
  }

  expect file.glyphs.map(glyph => glyph.contours) == [parse(lines.join("\n")).glyphs[0].contours]
}
