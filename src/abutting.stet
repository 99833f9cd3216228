// Keeps contours that lay side by side from coming to overlap. Thin ones can land on each other
// edge for edge, and then no crossing or hop is left to show for it.
import ./circuit { Circuit }
import ./contacts { Contact }
import ./curve { Curve, Vector }
import ./direction { Direction }
import ./figure { Figure }
import ./parts { Gauge, Survey }
import ./polyline { contact_distance }

// Two contours.
pub data Pair { first: Size, second: Size }

fn Pair.has(self, contour: Size) -> Bool { contour == @first or contour == @second }

pub fn Pair.partner_of(self, contour: Size) -> Size {
  if contour == @first { @second } else { @first }
}

// Returns the pairs that meet, given the original's contacts. Any others can only come to overlap
// by a new contact or a hop.
pub fn pairs(original: Figure, found: [Contact], directions: [Direction]) -> List<Pair> {
  var meeting_pairs = Set<Pair>(), crossed_strokes = Set<Pair>()
  for contact in found {
    meeting = contact.meetings[0]
    (a, b) = (original.pieces[meeting.first].contour, original.pieces[meeting.second].contour)
    if a == b { continue }
    pair = Pair { first: min(a, b), second: max(a, b) }
    meeting_pairs.add(pair)

    // These don't lie side by side, though neither has an inside for the other to reach into.
    if contact.crossing != 0 and directions[a] == :flat and directions[b] == :flat {
      crossed_strokes.add(pair)
    }
  }

  meeting_pairs.difference(crossed_strokes).keys()
}

// A point by one of a pair's pieces.
pub data Spot { piece: Size, at: Vector }

// Gives `find` each part of either contour that's near the other, and its contour, until it returns
// a point.
fn Pair.search(self, survey: Survey, find: fn(Curve, Size) -> Vector?) -> Spot? {
  figure = survey.figure
  for own in [@first, @second] {
    path = Circuit.whole(figure.spans[own])
    for piece in path.pieces_near(figure, survey.bounds(@partner_of(own)), contact_distance) {
      for part in survey.parts(piece, other => @has(other)) {
        if find(part, own) is some(at) { return Spot { piece, at } }
      }
    }
  }

  none
}

fn is_inside(survey: Survey, contour: Size, point: Vector, margin: F64) -> Bool {
  survey.winding(contour, point, margin) is some(turns) and turns != 0
}

// Takes a point by the outline of `own`. The other contour is likelier to rule it out.
fn Pair.share(self, survey: Survey, own: Size, point: Vector, gauge: Gauge) -> Bool {
  is_inside(survey, @partner_of(own), point, gauge.margin())
    and is_inside(survey, own, point, gauge.margin())
}

// Neither reaches into the other by more than a touch, even with a stroke of no width.
fn Pair.lies_side_by_side(self, survey: Survey) -> Bool {
  gauge = Gauge { width: contact_distance }
  overlap = @search(survey, (part, own) => {
    middle = part.at(0.5)
    if is_inside(survey, @partner_of(own), middle, contact_distance) { return middle }
    gauge.probes(part).first_where(probe => @share(survey, own, probe, gauge))
  })

  overlap is none
}

// If the contours lay side by side, returns a point that has come to be inside both.
pub fn Pair.new_overlap(self, before: Survey, after: Survey) -> Spot? {
  spot = try @search(after, (part, own) => {
    parts.finest.probes(part).first_where(probe => {
      @share(after, own, probe, parts.finest) and not @share(before, own, probe, parts.finest)
    })
  })

  if @lies_side_by_side(before) { spot } else { none }
}
