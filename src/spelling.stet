// The text that stands for an outline on whole units, for claims about what's written.
import ./glyph_file { Command, Glyph, drawing_command }
import ./outline { Contour, Point, unit }

// One drawing command, as a line of the file gives it.
pub spec data Stroke { command: Command, points: [Point] }

// `close` draws the last segment if that's a line with some length, or is all there is.
pub spec fn written_count(contour: Contour) -> Int {
  last = contour.segments.size - 1
  is_implied = contour.segments[last].handles.is_empty()
    and (last == 0 or contour.segments[last].start != contour.segments[0].start)
  if is_implied { last } else { last + 1 }
}

spec fn stroke_of(contour: Contour, index: Int) -> Stroke {
  segment = contour.segments[index.floor_mod(contour.segments.size)]
  end = contour.segments[(index + 1).floor_mod(contour.segments.size)].start
  Stroke { command: drawing_command(segment.handles.size), points: segment.handles + [end] }
}

pub spec fn strokes_of(contour: Contour) -> [Stroke] {
  [Stroke { command: :move, points: [contour.segments[0].start] }]
    + range_list(0, written_count(contour)).map(index => stroke_of(contour, index))
    + [Stroke { command: :close, points: [] }]
}

// What README.md's table says that the commands of one contour mean.
pub spec fn describes(strokes: [Stroke], contour: Contour) -> Bool {
  if strokes.size < 2
      or not every stroke in strokes { stroke.points.size == stroke.command.point_count } {
    return false
  }

  count = strokes.size - 2
  if strokes[0].command != :move or strokes[count + 1].command != :close { return false }
  (start, end) = (strokes[0].points.last(), strokes[count].points.last())
  needs_line = count == 0 or end != start
  contour.segments.size == count + (if needs_line { 1 } else { 0 })
    and every index, segment in contour.segments {
      strokes[index].points.last() == segment.start
        and if index == count {
          segment.handles.is_empty()
        } else {
          strokes[index + 1].command is :line | :quad | :cubic
            and segment.handles == strokes[index + 1].points[..strokes[index + 1].points.size - 1]
        }
    }
}

// The commands that are written for a contour describe that contour, closed, with nothing left out.
pub proof fn strokes_describe_contour(contour: Contour) {
  claim describes(strokes_of(contour), contour)
}

// The text of whole points. It has no decimal point.
pub spec fn spelled_point(point: Point) -> [u8] {
  " ".bytes + signed_decimal(point.x / unit) + " ".bytes + signed_decimal(point.y / unit)
}

pub spec fn spelled_stroke(stroke: Stroke) -> [u8] {
  "  ".bytes
    + stroke.command.name.bytes
    + stroke.points.flat_map(point => spelled_point(point))
    + "\n".bytes
}

pub spec fn spelled_contour(contour: Contour) -> [u8] {
  strokes_of(contour).flat_map(stroke => spelled_stroke(stroke))
}

// Each contour is written once, in order, among the glyph's other lines.
pub spec fn spelled_glyph(glyph: Glyph, contours: [Contour]) -> [u8] {
  range_list(0, contours.size)
      .flat_map(index => lines_before(glyph, index) + spelled_contour(contours[index]))
    + lines_before(glyph, contours.size)
}

spec fn lines_before(glyph: Glyph, index: Int) -> [u8] {
  if glyph.surroundings.get(index) is some(text) { text.bytes } else { [] }
}
