// A pinch is a single point where a contour touches itself without crossing. It divides the contour
// into two loops.
import ./circuit { Circuit }
import ./contacts { Contact, corner_size }
import ./curve { Vector }
import ./figure { Figure, PointId }
import ./outline { Contour, Controls, Point }
import ./polyline { contact_distance }

// A point of an outline. At an end of its piece, `t` is exactly 0 or 1.
pub data Place { piece: Size, t: F64 }

fn Place.nearest(figure: Figure, piece: Size, target: Vector) -> Place {
  curve = figure.pieces[piece].curve
  if curve.a.distance(target) <= contact_distance { return Place { piece, t: 0.0 } }
  if curve.d.distance(target) <= contact_distance { return Place { piece, t: 1.0 } }
  Place { piece, t: curve.nearest(target).t }
}

pub fn Place.at(self, figure: Figure) -> Vector { figure.pieces[@piece].curve.at(@t) }

fn Place.point(self, figure: Figure) -> PointId? {
  if 0.0 < @t < 1.0 { return none }
  PointId { piece: if @t == 0.0 { @piece } else { figure.along(@piece, 1) }, slot: 0 }
}

// An end of a piece stays there, and any other place slides along its piece to face `other`.
fn Place.facing(self, figure: Figure, other: Place) -> Place {
  if 0.0 < @t < 1.0 { Place.nearest(figure, @piece, other.at(figure)) } else { self }
}

// One of the loops runs forward round the contour from `from` to `to`.
pub data Pinch { from: Place, to: Place }

// The same pinch, for its other loop.
pub fn Pinch.mirrored(self) -> Pinch { Pinch { from: @to, to: @from } }

// Returns the two points that meet, unless the pinch is in the middle of a piece.
pub fn Pinch.points(self, figure: Figure) -> (PointId, PointId)? {
  (try @from.point(figure), try @to.point(figure))
}

// Strands that part slowly are in contact for some way, even if they only meet at one point. What
// marks a shared edge is that it runs from one drawn point to another.
fn pinch_at(contact: Contact, original: Figure, drawn: Set<Point>) -> Pinch? {
  if contact.crossing != 0 or contact.doubles_back { return none }
  any_meeting = contact.meetings[0]
  if original.pieces[any_meeting.first].contour != original.pieces[any_meeting.second].contour {
    return none
  }

  drawn_corners = contact.corners.filter(corner => drawn.has(corner))
  corner = drawn_corners.first() else contact.corners.first()
  at = corner.map(point => Vector.of(point)) else any_meeting.at
  if drawn_corners.any(point => Vector.of(point).distance(at) >= corner_size) { return none }

  choices = contact.meetings.map(meeting => Pinch {
    from: Place.nearest(original, meeting.first, at),
    to: Place.nearest(original, meeting.second, at),
  })

  choices.min_by(pinch => pinch.from.at(original).distance(at) + pinch.to.at(original).distance(at))
}

// `original` is the `drawn` contours with their extrema added, and `found` is its contacts.
pub fn among(found: [Contact], original: Figure, drawn: [Contour]) -> List<Pinch> {
  if found.is_empty() { return [] }
  points = Set.of(drawn.flat_map(contour => contour.segments.map(segment => segment.start)))
  found.filter_map(contact => pinch_at(contact, original, points))
}

// Rounding can slide a pinch along a piece. This returns where it is in a figure.
pub fn Pinch.within(self, figure: Figure) -> Pinch {
  from = @from.facing(figure, @to)
  Pinch { from, to: @to.facing(figure, from) }
}

pub fn Pinch.is_closed(self, figure: Figure) -> Bool {
  placed = @within(figure)
  placed.from.at(figure).distance(placed.to.at(figure)) <= contact_distance
}

// Returns the loop. If the pinch has parted, a line across the opening closes it.
pub fn Pinch.circuit(self, figure: Figure) -> Circuit {
  span = figure.spans[figure.pieces[@from.piece].contour]
  last: Controls = curve.controls_between(figure.pieces[@to.piece].controls(), 0.0, @to.t)
  first: Controls = curve.controls_between(figure.pieces[@from.piece].controls(), @from.t, 1.0)
  Circuit {
    span,
    offset: figure.along(@from.piece, 1) - span.first,
    piece_count: (@to.piece - @from.piece - 1).floor_mod(span.size),
    seam: [last, [last[last.size - 1], first[0]], first],
  }
}

// Whether a piece of the pinch's own contour is part of the loop, or ends where the loop does.
pub fn Pinch.spans(self, piece: Size) -> Bool {
  (from, to) = (@from.piece, @to.piece)
  if from < to { from <= piece <= to } else { from <= piece or piece <= to }
}

// As `spans`, for a piece of any contour.
pub fn Pinch.runs_along(self, figure: Figure, piece: Size) -> Bool {
  figure.pieces[piece].contour == figure.pieces[@from.piece].contour and @spans(piece)
}

// The pieces that the loop runs along, in order.
pub fn Pinch.pieces(self, figure: Figure) -> List<Size> {
  var pieces = @circuit(figure).pieces()
  if @from.t < 1.0 { pieces.insert(0, @from.piece) }
  if @to.t > 0.0 { pieces.push(@to.piece) }
  pieces
}
