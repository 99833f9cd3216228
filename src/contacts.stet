// Finds the places where contours meet, and tells crossings from touches.
//
// A contact is a connected run of edge pairs that meet. However two strands wander within it, they
// are clearly apart at both its ends, so the signs of their edges' crossings add up to zero exactly
// when each strand leaves on the side that it came from.
import ./curve { Vector }
import ./figure { Figure }
import ./outline { Point }
import ./polyline { Edge, Stretch, contact_distance }

// Two pieces, and one point where they meet.
pub data Meeting { first: Size, second: Size, at: Vector }

pub fn Meeting.mirrored(self) -> Meeting { Meeting { first: @second, second: @first, at: @at } }

// `crossing` is 1 if the second strand crosses the first from right to left, -1 if from left to
// right, and 0 if they only touch. There's a meeting for each pair of pieces that takes part.
pub data Contact {
  crossing: Int,
  meetings: List<Meeting>,
  corners: List<Point> = [],   // The ends of pieces that lie within it.
  doubles_back: Bool = false,  // Whether its two strands are one, which turns back along itself.
} where meetings.size > 0

// The same contact, with its strands in the other order.
pub fn Contact.mirrored(self) -> Contact {
  Contact { ..self, crossing: -@crossing, meetings: @meetings.map(meeting => meeting.mirrored()) }
}

// Adds the steps of each pair of edges that meet.
fn find_meeting_steps(first: Stretch, second: Stretch, edit found: List<(Size, Size)>) {
  distance = first.chord.approach(second.chord).distance
  if distance > contact_distance + first.sag() + second.sag() { return }
  if first.is_one_edge() and second.is_one_edge() {
    found.push((first.from, second.from))
  } else if first.sag() >= second.sag() {
    for half in first.halves() { find_meeting_steps(half, second, edit found) }
  } else {
    for half in second.halves() { find_meeting_steps(first, half, edit found) }
  }
}

// A piece that's smaller than this, in font units, is part of the corner between its neighbors.
pub const corner_size = 0.001

fn is_part_of_corner(figure: Figure, piece: Size) -> Bool {
  bounds = figure.pieces[piece].bounds
  bounds.low.distance(bounds.high) < corner_size
}

// Follows a contact outward from one pair of edges. Returns none if it's only the corner between
// two pieces.
fn trace_contact(figure: Figure, start: (Edge, Edge), edit seen: Set<(Edge, Edge)>) -> Contact? {
  var meetings = Map<(Size, Size), Meeting>(), crossing = 0, is_joint = false
  var pending: List<(Edge, Edge)> = [start], corners = Set<Point>()
  while pending.pop() is some((first, second)) {
    if first.piece == second.piece {
      is_joint = true
      continue
    }

    if seen.has((first, second)) { continue }
    seen.add((first, second))
    (a, b) = (first.chord(figure), second.chord(figure))
    crossing += a.crossing(b)
    _ = meetings.get_or_insert_by((first.piece, second.piece), () => {
      Meeting { first: first.piece, second: second.piece, at: a.approach(b).at }
    })

    for (way, a_end, b_end) in [(-1, a.start, b.start), (1, a.end, b.end)] {
      if b.distance_to(a_end) <= contact_distance {
        next = first.neighbor(figure, way)
        if next.piece != first.piece { corners.add(a_end) }
        pending.push((next, second))
      }

      if a.distance_to(b_end) <= contact_distance {
        next = second.neighbor(figure, way)
        if next.piece != second.piece { corners.add(b_end) }
        pending.push((first, next))
      }
    }
  }

  pair_count = meetings.keys().count(((first, second)) => {
    not is_part_of_corner(figure, first) and not is_part_of_corner(figure, second)
  })

  if is_joint and pair_count <= 1 { return none }

  // A joint that reaches further is a contour that doubles back along itself, which is a touch.
  Contact {
    crossing: if is_joint { 0 } else { crossing },
    meetings: meetings.values(),
    corners: corners.keys(),
    doubles_back: is_joint,
  }
}

// Finds each contact that any of these pieces takes part in. A piece that doesn't turn back can't
// meet itself, so that isn't looked for.
pub fn find(figure: Figure, pieces: [Size]) -> List<Contact> {
  var contacts = List<Contact>(), seen = Set<(Edge, Edge)>(), done = Set<Size>()
  for index in pieces {
    done.add(index)
    piece = figure.pieces[index]
    if piece.is_point { continue }
    for other_index in figure.pieces_near(piece.bounds, contact_distance) {
      other = figure.pieces[other_index]
      if other.is_point or done.has(other_index) { continue }
      var steps = List<(Size, Size)>()
      find_meeting_steps(Stretch.whole(piece.curve), Stretch.whole(other.curve), edit steps)
      for (step, other_step) in steps {
        (first, second) =
          (Edge { piece: index, step }, Edge { piece: other_index, step: other_step })
        if seen.has((first, second)) or seen.has((second, first)) { continue }
        if trace_contact(figure, (first, second), edit seen) is some(contact) {
          contacts.push(contact)
        }
      }
    }
  }

  contacts
}
