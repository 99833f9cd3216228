// Measures how sharply an outline bends where its segments meet, and remembers which of those joins
// were drawn smooth.
import ./extrema
import ./figure { Figure, PointId }
import ./font_units { Distance }
import ./outline { Contour, Point }

// In degrees, to the tenth.
pub type Angle = Decimal(1)

// Rounds up, so the result is within a limit just when the angle is. The products are exact, so
// only a straight join gives 0.
fn bend_between(from: Point, at: Point, to: Point) -> Angle {
  (ax, ay) = (i128(at.x - from.x), i128(at.y - from.y))
  (bx, by) = (i128(to.x - at.x), i128(to.y - at.y))
  degrees = F64((ax * by - ay * bx).abs()).atan2(F64(ax * bx + ay * by)).to_degrees()
  Angle.units((degrees * 10.0).ceil().to_int() else panic("an angle is finite"))
}

// Two pieces that have some length. Any between them have none.
pub data Join { arriving: Size, leaving: Size }

// Returns the join that a piece leaves, unless the piece has no length.
pub fn Join.before(figure: Figure, piece: Size) -> Join? {
  if figure.pieces[piece].is_point { return none }
  var arriving = figure.along(piece, -1)
  while figure.pieces[arriving].is_point { arriving = figure.along(arriving, -1) }
  Join { arriving, leaving: piece }
}

// Returns the pieces that start at the join, in order.
pub fn Join.pieces(self, figure: Figure) -> List<Size> {
  size = figure.spans[figure.pieces[@leaving].contour].size
  List.filled_by(
    1 + (@leaving - @arriving - 1).floor_mod(size),
    i => figure.along(@arriving, i + 1),
  )
}

// Returns the nearest point on each side that doesn't lie on the join.
fn Join.guides(self, figure: Figure) -> (PointId, PointId) {
  at = figure.pieces[@leaving].segment.start
  behind = figure.pieces[@arriving].segment.handles.find_last_where(handle => handle != at)
  ahead = figure.pieces[@leaving].segment.handles.find_where(handle => handle != at)
  from = PointId { piece: @arriving, slot: if behind is some(index) { index + 1 } else { 0 } }
  to = match ahead {
    some(index) => PointId { piece: @leaving, slot: index + 1 }
    none => PointId { piece: figure.along(@leaving, 1), slot: 0 }
  }

  (from, to)
}

// Returns the points that shape the bend.
pub fn Join.points(self, figure: Figure) -> List<PointId> {
  at = figure.pieces[@leaving].segment.start
  (from, to) = @guides(figure)
  near = figure.point_ids(@arriving) + @pieces(figure).flat_map(piece => figure.point_ids(piece))
  near.filter(id => figure.point(id) == at) + [from, to]
}

// Follows each piece that has no length on to the one that leaves its join. Returns all of them,
// along with the given pieces, in rising order.
pub fn with_next_joins(figure: Figure, pieces: [Size]) -> List<Size> {
  var found = Set.of(pieces)
  for piece in pieces {
    var last = piece
    while figure.pieces[last].is_point and not found.has(figure.along(last, 1)) {
      last = figure.along(last, 1)
      found.add(last)
    }
  }

  found.keys().sorted()
}

fn Join.bend(self, figure: Figure) -> Angle {
  (from, to) = @guides(figure)
  bend_between(figure.point(from), figure.pieces[@leaving].segment.start, figure.point(to))
}

fn Join.has_curve(self, figure: Figure) -> Bool {
  [@arriving, @leaving].any(piece => not figure.pieces[piece].segment.handles.is_empty())
}

// How a join was drawn.
type Kind =
  | smooth
  | straight  // It's between two lines, and bends by no more than the limit.
  | corner    // It bends by more than the limit, or is a cusp.

// Returns the kind of join that each segment starts at.
fn starts_of(contour: Contour, kind_of: fn(Join, Figure) -> Kind) -> List<Kind> {
  shape = Figure.of([contour])
  var kinds = List.filled(shape.pieces.size, Kind.corner)
  for leaving in 0..shape.pieces.size {
    join = Join.before(shape, leaving) else continue
    kind = kind_of(join, shape)
    for piece in join.pieces(shape) { kinds[piece] = kind }
  }

  kinds
}

fn drawn_kind(join: Join, shape: Figure, limit: Angle) -> Kind {
  if join.bend(shape) > limit {
    :corner
  } else if join.has_curve(shape) {
    :smooth
  } else {
    :straight
  }
}

// The handles of an added point are level, so it doesn't bend at all, unless they lie on it. At a
// cusp they do, and the outline turns right round, at one added point or two.
const cusp_bend: Angle = 45

fn added_kind(join: Join, shape: Figure) -> Kind {
  if join.bend(shape) < cusp_bend { :smooth } else { :corner }
}

// Returns the kind of join at the start of each piece of a contour that's split at its extrema.
// Drawn joins are measured before the split, which can leave a handle too short to show its way.
fn split_starts(drawn: Contour, limit: Angle, gap: Distance) -> List<Kind> {
  split = extrema.split(drawn, gap)
  as_drawn = starts_of(drawn, (join, shape) => drawn_kind(join, shape, limit))
  as_added = starts_of(split.contour, added_kind)
  List.filled_by(split.origins.size, piece => {
    is_added = piece > 0 and split.origins[piece - 1] == split.origins[piece]
    if is_added { as_added[piece] } else { as_drawn[split.origins[piece]] }
  })
}

// A glyph's smooth joins, and how far they may bend.
pub type Joins {
  pub readonly limit: Angle,
  kinds: List<Kind>,  // For the start of each piece.
}

pub fn Joins.of(drawn: [Contour], limit: Angle, gap: Distance) -> Joins {
  claim result.limit == limit

  Joins { limit, kinds: drawn.flat_map(contour => split_starts(contour, limit, gap)) }
}

// The same joins, less those that are left when a smooth one merges with a straight one.
pub fn Joins.without_straight_merges(self) -> Joins {
  Joins { limit: @limit, kinds: @kinds.map(kind => if kind == :smooth { kind } else { :corner }) }
}

// Returns the bend of the join that a piece leaves, if that's a smooth one. Where pieces have been
// dropped, several joins have become one.
pub fn Joins.bend_before(self, rounded: Figure, piece: Size) -> Angle? {
  join = try Join.before(rounded, piece)
  merged = join.pieces(rounded)
  if merged.any(each => @kinds[each] == :corner) { return none }
  if not merged.any(each => @kinds[each] == :smooth) { return none }
  join.bend(rounded)
}

// A smooth join that bends by more than the limit, and the piece that leaves it.
pub data Kink { piece: Size, bend: Angle }

pub fn Joins.kinks_in(self, rounded: Figure, pieces: [Size]) -> List<Kink> {
  pieces.filter_map(piece => {
    bend = try @bend_before(rounded, piece)
    if bend > @limit { Kink { piece, bend } } else { none }
  })
}

pub fn Joins.kinks(self, rounded: Figure) -> List<Kink> {
  // It misses no join that's over the limit, and lists no other.
  claim every piece in 0..rounded.pieces.size {
    if @bend_before(rounded, piece) is some(bend) and bend > @limit {
      result.has(Kink { piece, bend })
    }
  }

  claim every kink in result {
    @bend_before(rounded, kink.piece) == kink.bend and kink.bend > @limit
  }

  @kinks_in(rounded, rounded.indexes())
}

pub fn Joins.largest_bend(self, rounded: Figure) -> Angle {
  claim every piece in 0..rounded.pieces.size {
    if @bend_before(rounded, piece) is some(bend) { bend <= result }
  }

  claim result == 0
    or any piece in 0..rounded.pieces.size { @bend_before(rounded, piece) == result }

  var largest: Angle = 0
  for piece in 0..rounded.pieces.size {
    if @bend_before(rounded, piece) is some(bend) { largest = max(largest, bend) }
  }

  largest
}
