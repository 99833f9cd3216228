// Cuts pieces where they meet others. Each part then has a single region on either side, so a point
// beside it shows what covers all of that region.
import ./circuit { Circuit }
import ./contacts { Contact, Meeting }
import ./curve { Bounds, Curve, Vector }
import ./figure { Figure }
import ./polyline { contact_distance }

// Where a figure's contours lie, and where they meet.
pub data Layout {
  bounds: List<Bounds>,  // For each contour.
  sizes: List<i128>,  // The net area of each, without its sign.
  meetings: Map<Size, List<Meeting>>,  // Each is listed under both of its pieces, with that first.
  own_meetings: List<List<(Size, Size)>>,  // For each contour, its pieces that meet each other.
}

pub fn Layout.of(figure: Figure, found: [Contact]) -> Layout {
  var meetings = Map<Size, List<Meeting>>()
  var own_meetings = List.filled(figure.spans.size, List<(Size, Size)>())
  for contact in found {
    for meeting in contact.meetings {
      meetings.get_or_insert(meeting.first, []).push(meeting)
      meetings.get_or_insert(meeting.second, []).push(meeting.mirrored())
      contour = figure.pieces[meeting.first].contour
      if contour == figure.pieces[meeting.second].contour {
        own_meetings[contour].push((meeting.first, meeting.second))
      }
    }
  }

  bounds = List.filled_by(figure.spans.size, contour => figure.bounds_of(contour))
  sizes = List.filled_by(figure.spans.size, contour => figure.area(contour).abs())
  Layout { bounds, sizes, meetings, own_meetings }
}

// A figure with its layout, either before or after rounding.
pub data Survey { figure: read Figure, layout: read Layout }

pub fn Survey.bounds(self, contour: Size) -> Bounds { @layout.bounds[contour] }

pub fn Survey.size(self, contour: Size) -> i128 { @layout.sizes[contour] }

// Counts the turns that a contour makes round a point, unless it's within `margin` of it.
pub fn Survey.winding(self, contour: Size, point: Vector, margin: F64) -> Int? {
  if not @bounds(contour).is_near(point.bounds(), margin) { return 0 }
  Circuit.whole(@figure.spans[contour]).winding(@figure, point, margin)
}

// Returns the parameters at which a piece starts or stops meeting any other that `counts`.
pub fn Survey.cuts(self, piece: Size, counts: fn(Size) -> Bool) -> List<F64> {
  meetings = @layout.meetings.get(piece) else return []
  own = @figure.pieces[piece]
  var cuts = List<F64>()
  for meeting in meetings {
    if not counts(meeting.second) { continue }

    // An edge that two pieces share runs to an end of one of them.
    other = @figure.pieces[meeting.second].curve
    for point in [meeting.at, other.a, other.d] {
      if point == own.curve.a or point == own.curve.d { continue }
      if not own.bounds.is_near(point.bounds(), 2.0 * contact_distance) { continue }
      cuts.push(own.curve.nearest(point).t)
    }
  }

  cuts
}

// Cuts a curve's stretch between two parameters, and leaves out the parts that have no length.
pub fn between(curve: Curve, from: F64, to: F64, cuts: [F64]) -> List<Curve> {
  ends = [from] + cuts.filter(t => from < t < to).sorted_by(t => t) + [to]
  all = List.filled_by(ends.size - 1, i => curve.part(ends[i], ends[i + 1]))
  all.filter(part => part.a.distance(part.d) > contact_distance)
}

// Cuts a piece where it meets the contours that count.
pub fn Survey.parts(self, piece: Size, counts: fn(Size) -> Bool) -> List<Curve> {
  cuts = @cuts(piece, other => counts(@figure.pieces[other].contour))
  between(@figure.pieces[piece].curve, 0.0, 1.0, cuts)
}

// Looks for regions that are wider than this, in font units.
pub data Gauge { width: F64 }

// It's well above floating-point error, and below the width of any triangle on whole units.
pub const finest = Gauge { width: 5e-8 }

// A probe only counts if it's farther than this from the outlines.
pub fn Gauge.margin(self) -> F64 { 0.49 * @width }

// Returns a probe on each side of a part, at this parameter.
pub fn Gauge.probes(self, part: Curve, t: F64 = 0.5) -> [Vector; 2] {
  [part.beside(t, 0.51 * @width), part.beside(t, -0.51 * @width)]
}
