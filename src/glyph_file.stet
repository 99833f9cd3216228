// Reads and writes the text format that README.md describes.
import decimal
import ./outline { Contour, Coordinate, Point, Segment, max_units, unit }
import ./spelling {
  Stroke, spelled_contour, spelled_glyph, spelled_point, spelled_stroke, strokes_of, written_count,
}

pub data GlyphFile { preamble: Text, glyphs: List<Glyph> }

pub data Glyph {
  name: Text,
  contours: List<Contour> = [],
  segment_lines: List<List<Int>> = [],  // The line number of each segment of each contour.
  source: Text = "",                    // All of the glyph's lines, as they were read.
  // The lines that aren't drawing commands: those ahead of each contour, and those after the last.
  surroundings: List<Text>,
}

pub table Problem | message: Str {
  unknown_command | "expected glyph, move, line, quad, cubic or close"
  bad_name        | "glyph takes one name"
  no_glyph        | "expected a glyph line before the first contour"
  no_move         | "a contour has to begin with move"
  not_closed      | "the contour that begins here has no close"
  wrong_count     | "move and line take 2 numbers, quad takes 4, cubic 6 and close none"
  bad_number      | "expected a number from -1000000 to 1000000"
  bad_line_end    | "a line has to end with LF or CR LF, and not CR alone"
}

pub data SyntaxError { line: Int, problem: Problem }

pub table Command | point_count: Int {
  move            | 1
  line            | 1
  quad            | 2
  cubic           | 3
  close           | 0
}

// A contour that hasn't reached its `close` yet.
data Pen { first_line: Int, at: Point, segments: List<Segment> = [], lines: List<Int> = [] }

fn parse_coordinate(word: Str) -> Coordinate? {
  millionths = (try word.to_float()) * F64(unit)
  Coordinate.of(try millionths.round().to_int(-max_units * unit, max_units * unit))
}

fn parse_points(words: [Str], count: Int, line: Int) -> List<Point> {
  if words.size != 2 * count { fail SyntaxError { line, problem: :wrong_count } }
  var points = List<Point>()
  for i in 0..count {
    x = parse_coordinate(words[2 * i]) else fail SyntaxError { line, problem: :bad_number }
    y = parse_coordinate(words[2 * i + 1]) else fail SyntaxError { line, problem: :bad_number }
    points.push(Point { x, y })
  }

  points
}

fn Pen.draw(edit self, points: [Point], line: Int) {
  require 1 <= points.size <= 3

  @segments.push(Segment { start: @at, handles: copy points[..points.size - 1] })
  @lines.push(line)
  @at = points[points.size - 1]
}

fn Glyph.close_contour(edit self, take pen: Pen, line: Int) {
  start = pen.segments.first()?.start else pen.at
  if pen.segments.is_empty() or pen.at != start { pen.draw([start], line) }
  @contours.push(Contour { segments: pen.segments })
  @segment_lines.push(pen.lines)
  @surroundings.push("")
}

fn expect_closed(pen: Pen?) {
  if pen is some(open) {
    fail SyntaxError { line: open.first_line, problem: :not_closed }
  }
}

fn Glyph.apply_command(edit self, edit pen: Pen?, command: Command, numbers: [Str], line: Int) {
  claim @source == old @source

  points = parse_points(numbers, command.point_count, line)
  match command {
    :move => {
      expect_closed(pen)
      pen = Pen { first_line: line, at: points[0] }
    }
    :line | :quad | :cubic => {
      edit open = pen else fail SyntaxError { line, problem: :no_move }
      open.draw(points, line)
    }
    :close => @close_contour(pen.take() else fail SyntaxError { line, problem: :no_move }, line)
  }
}

spec fn sources(glyphs: [Glyph]) -> [u8] { glyphs.flat_map(glyph => glyph.source.bytes) }

spec fn GlyphFile.kept_text(self) -> [u8] { @preamble.bytes + sources(@glyphs) }

spec fn joined(lines: [Str]) -> [u8] { lines.flat_map(line => line.bytes + "\n".bytes) }

fn apply_line(edit glyphs: List<Glyph>, edit pen: Pen?, content: Str, line: Int) {
  claim if succeeds { sources(glyphs) == sources(old glyphs) }

  // An editor may show what follows a CR as the next line, so a comment mustn't hide it.
  if content.trim().has('\r') { fail SyntaxError { line, problem: :bad_line_end } }

  words = content.words().list()
  if words.is_empty() or words[0].starts_with("#") {
    if edit glyphs.last() is some(glyph) {
      glyph.surroundings[glyph.contours.size].add("{content}\n")
    }
  } else if words[0] == "glyph" {
    expect_closed(pen)
    [_, name] = words else fail SyntaxError { line, problem: :bad_name }
    glyphs.push(Glyph { name, surroundings: ["{content}\n"] })
  } else {
    command = Command.from_name(words[0]) else fail SyntaxError { line, problem: :unknown_command }
    edit glyph = glyphs.last() else fail SyntaxError { line, problem: :no_glyph }
    glyph.apply_command(edit pen, command, words[1..], line)
  }
}

// A line belongs to the latest glyph, if there's been one.
fn GlyphFile.keep_line(edit self, content: Str) {
  claim @kept_text() == (old self).kept_text() + content.bytes + "\n".bytes

  if edit @glyphs.last() is some(glyph) {
    glyph.source.add("{content}\n")
  } else {
    @preamble.add("{content}\n")
  }
}

pub fn parse(text: Str) -> GlyphFile {
  // Every line is kept once, in order, exactly as it was read. `lines` drops a byte-order mark.
  claim if succeeds { result.kept_text() == joined(text.lines()) }

  var file = GlyphFile { preamble: "", glyphs: [] }
  var pen: Pen? = none
  lines = text.lines()
  for index, content in lines {
    invariant file.kept_text() == joined(lines[..index])

    apply_line(edit file.glyphs, edit pen, content, index + 1)
    file.keep_line(content)
  }

  expect_closed(pen)
  file
}

pub table drawing_command(handle_count: Int) -> Command {
  0    => :line
  1    => :quad
  else => :cubic
}

fn coordinate_text(value: Coordinate) -> Text {
  claim if value % unit == 0 { result == signed_decimal(value / unit) }

  if value % unit == 0 { "{value / unit}" } else { decimal.text(value, 6).without_trailing_zeros() }
}

fn command_text(command: Command, points: [Point]) -> Text {
  claim if every point in points { point.is_whole() } {
    result == spelled_stroke(Stroke { command, points })
  }

  var text = "  {command.name}"
  for index, point in points {
    invariant if every each_point in points { each_point.is_whole() } {
      text
        == "  ".bytes + command.name.bytes + points[..index].flat_map(done => spelled_point(done))
    }

    text.add(" {coordinate_text(point.x)} {coordinate_text(point.y)}")
  }

  text + "\n"
}

fn contour_text(contour: Contour) -> Text {
  claim if contour.is_whole() { result == spelled_contour(contour) }

  var text = command_text(:move, [contour.segments[0].start])
  for index in 0..contour.segments.size {
    invariant index <= written_count(contour)
    invariant if contour.is_whole() {
      text == strokes_of(contour)[..index + 1].flat_map(stroke => spelled_stroke(stroke))
    }

    controls = contour.controls(index)
    is_last = index == contour.segments.size - 1

    // `close` draws the last segment if that's a line.
    if is_last and controls.size == 2 and (index == 0 or controls[0] != controls[1]) { break }
    prove strokes_of(contour)[index + 1]
      == Stroke { command: drawing_command(controls.size - 2), points: controls[1..] }
    text.add(command_text(drawing_command(controls.size - 2), controls[1..]))
  }

  text + command_text(:close, [])
}

// Returns the glyph's text with these contours in place of its own.
pub fn Glyph.text_with(self, contours: [Contour]) -> Text {
  require contours.size == @contours.size
  claim if every contour in contours { contour.is_whole() } {
    result == spelled_glyph(self, contours)
  }

  var text = ""
  for index, contour in contours { text.add(@surroundings[index] + contour_text(contour)) }
  text + @surroundings[contours.size]
}
