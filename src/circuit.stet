// A closed path along one contour of a figure: all of it, or a loop that's cut from it.
import ./curve { Bounds, Curve, Ray, Vector }
import ./figure { Figure, Span }
import ./outline { Controls }

pub data Circuit {
  span: Span,
  offset: Size = 0,           // Where in the span its whole pieces begin.
  piece_count: Size,          // They may wrap round the end of the span.
  seam: List<Controls> = [],  // The segments that lead from the last of them back to the first.
}

pub fn Circuit.whole(span: Span) -> Circuit { Circuit { span, piece_count: span.size } }

pub fn Circuit.segment_count(self) -> Size { @piece_count + @seam.size }

fn Circuit.piece(self, segment: Size) -> Size { @span.first + (@offset + segment) % @span.size }

pub fn Circuit.pieces(self) -> List<Size> { List.filled_by(@piece_count, i => @piece(i)) }

pub fn Circuit.all_controls(self, figure: Figure) -> List<Controls> {
  @pieces().map(piece => figure.pieces[piece].controls()) + @seam
}

fn Circuit.has(self, piece: Size) -> Bool {
  (index, end) = (piece - @span.first, @offset + @piece_count)
  0 <= index < @span.size and (@offset <= index < end or index + @span.size < end)
}

pub fn Circuit.curve(self, figure: Figure, segment: Size) -> Curve {
  if segment >= @piece_count { return Curve.of(@seam[segment - @piece_count]) }
  figure.pieces[@piece(segment)].curve
}

// A path of up to this many pieces is quicker to go round than the figure is to search.
const short_path = 32

// Returns the whole pieces whose bounds are within `distance` of these.
pub fn Circuit.pieces_near(self, figure: Figure, bounds: Bounds, distance: F64) -> List<Size> {
  if @piece_count > short_path {
    return figure.pieces_near(bounds, distance).filter(piece => @has(piece))
  }

  var near = @pieces()
  near.retain(piece => figure.pieces[piece].bounds.is_near(bounds, distance))
  near
}

// Returns the curves whose bounds are within `distance` of these.
pub fn Circuit.curves_near(self, figure: Figure, bounds: Bounds, distance: F64) -> List<Curve> {
  var curves = @seam.map(controls => Curve.of(controls))
  curves.retain(curve => curve.bounds().is_near(bounds, distance))
  for piece in @pieces_near(figure, bounds, distance) { curves.push(figure.pieces[piece].curve) }
  curves
}

// Whether the point is more than `margin` from the path. This is quicker than `winding`.
pub fn Circuit.is_clear_of(self, figure: Figure, point: Vector, margin: F64) -> Bool {
  near = @curves_near(figure, point.bounds(), margin)
  near.all(curve => curve.winding(Ray { start: point }, margin) is not none)
}

// Counts the counterclockwise turns that the path makes round a point, unless it's within `margin`.
pub fn Circuit.winding(self, figure: Figure, point: Vector, margin: F64) -> Int? {
  // Any ray gives the same count, but one that runs along a row of pieces would be slow.
  (ray, end) = if @piece_count > short_path {
    figure.extent().exit_from(point)
  } else {
    (Ray { start: point }, Vector { ..point, x: F64.infinity() })
  }

  var turns = 0
  for curve in @curves_near(figure, point.bounds().union(end.bounds()), margin) {
    turns += try curve.winding(ray, margin)
  }

  turns
}
