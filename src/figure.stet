// A glyph's segments in one list, with what the rules need to know about each. A glyph and its
// rounded version have the same pieces at the same indexes.
import ./curve { Bounds, Curve, Vector }
import ./direction { Direction }
import ./outline { Contour, Controls, Point, Segment }

pub type Piece {
  pub readonly segment: Segment,
  pub readonly end: Point,
  pub readonly contour: Size,
  pub readonly curve: Curve,
  pub readonly bounds: Bounds,
  pub readonly area: i128,
  pub readonly is_point: Bool,  // Rounding can shrink a short piece to nothing.
}
  // The rules read these fields and the writer reads the points, so they must never disagree.
  claim identical(@curve, Curve.of(@segment.controls(@end)))
  claim identical(@bounds, @curve.bounds()) and @bounds.is_in_range()
  claim @area == direction.swept_area(@segment.controls(@end))
  claim @is_point == @segment.controls(@end).all(point => point == @end)

// The pieces of one contour.
pub data Span { first: Size, size: Size }

const block_size = 32

pub type Figure {
  pub readonly pieces: List<Piece>,
  pub readonly spans: List<Span>,
  blocks: List<Bounds>,  // Each one holds the bounds of `block_size` consecutive pieces.
}
  claim is_divided(@pieces, @spans) and is_joined(@pieces, @spans)
  claim covers(@blocks, @pieces)

spec fn covers(blocks: [Bounds], pieces: [Piece]) -> Bool {
  (every block in blocks { block.is_in_range() }) and every index, piece in pieces {
    index / block_size < blocks.size and blocks[index / block_size].holds(piece.bounds)
  }
}

// Each piece is in the span of its own contour and no other, and no span is empty.
spec fn is_divided(pieces: [Piece], spans: [Span]) -> Bool {
  (every index, piece in pieces {
    piece.contour < spans.size
      and spans[piece.contour].first
        <= index
        < spans[piece.contour].first + spans[piece.contour].size
  })
    and every contour, span in spans {
      span.size > 0
        and span.first + span.size <= pieces.size
        and every index in span.first..span.first + span.size { pieces[index].contour == contour }
    }
}

// Each piece ends where the next one of its contour starts.
spec fn is_joined(pieces: [Piece], spans: [Span]) -> Bool {
  every index, piece in pieces {
    spans.get(piece.contour) is some(span)
      and pieces.get(after(span, index)) is some(next)
      and piece.end == next.segment.start
  }
}

spec fn after(span: Span, index: Int) -> Int {
  if index + 1 < span.first + span.size { index + 1 } else { span.first }
}

pub data PointId { piece: Size, slot: Size }

fn Piece.new(take segment: Segment, end: Point, contour: Size) -> Piece {
  controls = segment.controls(end)
  curve = Curve.of(controls)
  Piece {
    segment,
    end,
    contour,
    curve,
    bounds: curve.bounds(),
    area: direction.swept_area(controls),
    is_point: controls.all(point => point == end),
  }
}

pub fn Piece.controls(self) -> Controls { @segment.controls(@end) }

pub fn Span.indexes(self) -> List<Size> { List.filled_by(@size, i => @first + i) }

pub spec fn holds_contour(pieces: [Piece], span: Span, contour: Contour) -> Bool {
  span.size == contour.segments.size
    and span.first + span.size <= pieces.size
    and every i, segment in contour.segments { pieces[span.first + i].segment == segment }
}

fn pieces_of(contour: Contour, index: Size) -> List<Piece> {
  claim result.size == contour.segments.size
  claim every i, piece in result {
    piece.segment == contour.segments[i]
      and piece.contour == index
      and piece.end == contour.segments[if i + 1 < result.size { i + 1 } else { 0 }].start
  }

  count = contour.segments.size
  List.filled_by(
    count,
    i => Piece(contour.segments[i], contour.segments[(i + 1) % count].start, index),
  )
}

pub fn Figure.of(contours: [Contour]) -> Figure {
  // It has every segment of every contour, in order.
  claim result.spans.size == contours.size
  claim every index, span in result.spans { holds_contour(result.pieces, span, contours[index]) }

  var pieces = List<Piece>(), spans = List<Span>()
  for index, contour in contours {
    invariant spans.size == index and is_divided(pieces, spans) and is_joined(pieces, spans)

    spans.push(Span { first: pieces.size, size: contour.segments.size })
    pieces.append(pieces_of(contour, index))
  }

  var blocks = List<Bounds>()
  for index, piece in pieces {
    invariant blocks.size == index.ceil_div(block_size) and covers(blocks, pieces[..index])

    if index % block_size == 0 { blocks.push(piece.bounds) }
    cover(edit blocks, index, piece.bounds)
  }

  Figure { pieces, spans, blocks }
}

pub fn Figure.indexes(self) -> List<Size> {
  claim result.size == @pieces.size and every i, index in result { index == i }

  List.filled_by(@pieces.size, i => i)
}

// Returns the pieces whose bounds are within `distance` of these, in rising order.
pub fn Figure.pieces_near(self, bounds: Bounds, distance: F64) -> List<Size> {
  // The blocks never hide a piece.
  claim every index, piece in @pieces {
    if piece.bounds.is_near(bounds, distance) { result.has(index) }
  }

  prove every index, piece in @pieces {
    if piece.bounds.is_near(bounds, distance) {
      @blocks[index / block_size].is_near(bounds, distance)
    }
  } by {
    curve.larger_box_is_near(@blocks[index / block_size], piece.bounds, bounds, distance)
  }

  var found = List<Size>()
  for number, block in @blocks {
    invariant every done, piece in @pieces {
      if done < number * block_size and piece.bounds.is_near(bounds, distance) { found.has(done) }
    }

    if not block.is_near(bounds, distance) { continue }
    for index in number * block_size..min((number + 1) * block_size, @pieces.size) {
      invariant every done, piece in @pieces {
        if done < index and piece.bounds.is_near(bounds, distance) { found.has(done) }
      }

      if @pieces[index].bounds.is_near(bounds, distance) { found.push(index) }
    }
  }

  found
}

// Returns the piece that's `offset` places further round the same contour.
pub fn Figure.along(self, piece: Size, offset: Int) -> Size {
  span = @spans[@pieces[piece].contour]
  span.first + (piece - span.first + offset).floor_mod(span.size)
}

// A contour's net area, as `swept_area` counts it.
pub fn Figure.area(self, contour: Size) -> i128 {
  span = @spans[contour]
  var area: i128 = 0
  for piece in @pieces[span.first..span.first + span.size] { area += piece.area }
  area
}

pub fn Figure.direction(self, contour: Size) -> Direction {
  span = @spans[contour]
  pieces = @pieces[span.first..span.first + span.size]
  direction.of_path(@area(contour), () => pieces.map(piece => piece.controls()))
}

// Returns a box that holds every piece.
pub fn Figure.extent(self) -> Bounds {
  var extent = @blocks[0]
  for block in @blocks { extent = extent.union(block) }
  extent
}

pub fn Figure.bounds_of(self, contour: Size) -> Bounds {
  span = @spans[contour]
  var bounds = @pieces[span.first].bounds
  for piece in @pieces[span.first..span.first + span.size] { bounds = bounds.union(piece.bounds) }
  bounds
}

// Returns the piece of a contour that's nearest to a point.
pub fn Figure.nearest_piece(self, contour: Size, point: Vector) -> Size {
  @spans[contour].indexes().min_by(piece => @pieces[piece].curve.nearest(point).distance)
    else panic("a contour has pieces")
}

pub fn Figure.point_ids(self, piece: Size) -> List<PointId> {
  List.filled_by(1 + @pieces[piece].segment.handles.size, slot => PointId { piece, slot })
}

pub fn Figure.point(self, id: PointId) -> Point { @pieces[id.piece].segment.point(id.slot) }

pub fn Figure.move(edit self, id: PointId, to: Point) {
  // Only that point changes.
  claim @spans == old @spans and @pieces.size == (old @pieces).size
  claim every index, piece in @pieces {
    piece.segment
      == if index == id.piece {
        (old @pieces)[index].segment.with_point(id.slot, to)
      } else {
        (old @pieces)[index].segment
      }
  }

  previous = @along(id.piece, -1)
  piece = @pieces[id.piece]
  @pieces[id.piece] = Piece(piece.segment.with_point(id.slot, to), piece.end, piece.contour)
  cover(edit @blocks, id.piece, @pieces[id.piece].bounds)
  if id.slot == 0 {
    @pieces[previous] = Piece(copy @pieces[previous].segment, to, @pieces[previous].contour)
    cover(edit @blocks, previous, @pieces[previous].bounds)
  }
}

fn cover(edit blocks: List<Bounds>, piece: Size, bounds: Bounds) {
  blocks[piece / block_size] = blocks[piece / block_size].union(bounds)
}

// Leaves out the pieces that have shrunk to a point, unless that's all there is of a contour.
pub fn Figure.contours(self) -> List<Contour> {
  claim result.size == @spans.size
  claim every index, span in @spans {
    draws(result[index], @pieces[span.first..span.first + span.size])
  }

  List.filled_by(@spans.size, index => @contour(index))
}

// The contour's segments are those of the pieces that have any length, with the same control points
// at both ends and in between.
pub spec fn draws(contour: Contour, pieces: [Piece]) -> Bool {
  kept = pieces.filter(piece => not piece.is_point)
  if kept.is_empty() {
    return pieces.size > 0 and contour.segments == [Segment { start: pieces[0].end }]
  }

  contour.segments.size == kept.size
    and every i, piece in kept { contour.controls(i) == piece.controls() }
}

fn Figure.contour(self, index: Size) -> Contour {
  require index < @spans.size
  claim draws(result, @pieces[@spans[index].first..@spans[index].first + @spans[index].size])

  span = @spans[index]
  pieces = @pieces[span.first..span.first + span.size]
  start = pieces[0].segment.start
  kept = pieces.filter(piece => not piece.is_point)
  prove is_path(pieces, start, start)
  proof dropping_points_keeps_path(pieces, start, start)
  if kept.is_empty() { return Contour { segments: [Segment { start }] } }
  Contour { segments: kept.map(piece => piece.segment) }
}

spec fn is_path(pieces: [Piece], from: Point, to: Point) -> Bool {
  if pieces.is_empty() { return from == to }
  pieces[0].segment.start == from
    and pieces[pieces.size - 1].end == to
    and every i in 1..pieces.size { pieces[i - 1].end == pieces[i].segment.start }
}

proof fn dropping_points_keeps_path(pieces: [Piece], from: Point, to: Point) {
  require is_path(pieces, from, to)
  claim is_path(pieces.filter(piece => not piece.is_point), from, to)

  if pieces.last() is some(last) {
    dropping_points_keeps_path(pieces[..pieces.size - 1], from, last.segment.start)
  }
}
