// Helpers that let tests draw outlines in one line, and put them in the form that they need.
import ./extrema
import ./figure { Figure }
import ./glyph_file
import ./outline { Contour }

// Takes the commands of one glyph, with semicolons in place of line breaks.
pub fn draw(commands: Str) -> List<Contour> {
  file = glyph_file.parse("glyph test\n" + commands.replace(";", "\n")) catch e {
    panic("bad drawing: {e.problem.message}")
  }

  file.glyphs[0].contours
}

// Returns the same contour, drawn from another of its points.
pub fn started_at(contour: Contour, start: Size) -> Contour {
  Contour { segments: contour.segments[start..] + contour.segments[..start] }
}

// Returns the figure that has a point at every extremum of these contours.
pub fn split_figure(drawn: [Contour]) -> Figure {
  Figure.of(drawn.map(contour => extrema.split(contour, gap: 0).contour))
}
