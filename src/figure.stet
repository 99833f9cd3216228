// A glyph's segments in one list, with what the rules need to know about each. A glyph and its
// rounded version have the same pieces at the same indexes.
import ./curve { Bounds, Curve }
import ./direction { Direction }
import ./outline { Contour, Point, Segment }

pub data Piece {
  segment: Segment,
  contour: Size,
  curve: Curve,
  bounds: Bounds,
  area: i128,
  is_point: Bool,  // Rounding can shrink a short piece to nothing.
}

// The pieces of one contour.
pub data Span { first: Size, size: Size }

const block_size = 32

pub type Figure {
  pub readonly pieces: List<Piece>,
  pub readonly spans: List<Span>,
  blocks: List<Bounds>,  // Each one holds the bounds of `block_size` consecutive pieces.
}

// Slot 0 is a piece's start, and the slots after it are its handles.
pub data PointId { piece: Size, slot: Size }

fn Piece.new(segment: Segment, end: Point, contour: Size) -> Piece {
  controls = segment.controls(end)
  curve = Curve.of(controls)
  Piece {
    segment,
    contour,
    curve,
    bounds: curve.bounds(),
    area: direction.swept_area(controls),
    is_point: controls.all(point => point == end),
  }
}

pub fn Span.indexes(self) -> List<Size> { List.filled_by(@size, i => @first + i) }

pub fn Figure.of(contours: [Contour]) -> Figure {
  var pieces = List<Piece>(), spans = List<Span>()
  for index, contour in contours {
    count = contour.segments.size
    spans.push(Span { first: pieces.size, size: count })
    for i, segment in contour.segments {
      pieces.push(Piece(segment, contour.segments[(i + 1) % count].start, index))
    }
  }

  var blocks = List<Bounds>()
  for index, piece in pieces {
    if index % block_size == 0 { blocks.push(piece.bounds) }
    blocks[index / block_size] = blocks[index / block_size].union(piece.bounds)
  }

  Figure { pieces, spans, blocks }
}

pub fn Figure.indexes(self) -> List<Size> { List.filled_by(@pieces.size, i => i) }

// Returns the pieces whose bounds are within `distance` of these, in rising order.
pub fn Figure.pieces_near(self, bounds: Bounds, distance: F64) -> List<Size> {
  var found = List<Size>()
  for number, block in @blocks {
    if not block.is_near(bounds, distance) { continue }
    for index in number * block_size..min((number + 1) * block_size, @pieces.size) {
      if @pieces[index].bounds.is_near(bounds, distance) { found.push(index) }
    }
  }

  found
}

// Returns the piece that's `offset` places further round the same contour.
pub fn Figure.along(self, piece: Size, offset: Int) -> Size {
  span = @spans[@pieces[piece].contour]
  span.first + (piece - span.first + offset).floor_mod(span.size)
}

pub fn Figure.end(self, piece: Size) -> Point { @pieces[@along(piece, 1)].segment.start }

pub fn Figure.direction(self, contour: Size) -> Direction {
  span = @spans[contour]
  var area: i128 = 0
  for piece in @pieces[span.first..span.first + span.size] { area += piece.area }
  direction.of_area(area)
}

pub fn Figure.point_ids(self, piece: Size) -> List<PointId> {
  List.filled_by(1 + @pieces[piece].segment.handles.size, slot => PointId { piece, slot })
}

pub fn Figure.point(self, id: PointId) -> Point {
  segment = @pieces[id.piece].segment
  if id.slot == 0 { segment.start } else { segment.handles[id.slot - 1] }
}

pub fn Figure.move(edit self, id: PointId, to: Point) {
  edit segment = @pieces[id.piece].segment
  if id.slot == 0 { segment.start = to } else { segment.handles[id.slot - 1] = to }
  @refresh(id.piece)
  if id.slot == 0 { @refresh(@along(id.piece, -1)) }
}

fn Figure.refresh(edit self, piece: Size) {
  @pieces[piece] = Piece(@pieces[piece].segment, @end(piece), @pieces[piece].contour)
  @blocks[piece / block_size] = @blocks[piece / block_size].union(@pieces[piece].bounds)
}

// Leaves out the pieces that have shrunk to a point, unless that's all there is of a contour.
pub fn Figure.contours(self) -> List<Contour> {
  @spans.map(span => {
    pieces = @pieces[span.first..span.first + span.size]
    var segments = pieces.filter(piece => not piece.is_point).map(piece => piece.segment)
    if segments.is_empty() { segments.push(Segment { start: pieces[0].segment.start }) }
    Contour { segments }
  })
}
