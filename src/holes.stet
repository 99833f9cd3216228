// Keeps a contour's holes from coming to fill it. Each hairline between them may close up, so no
// contact shows that the last of the ink has gone.
import ./curve { Vector }
import ./parts { Gauge, Survey }

// Ink that's nowhere wider than 0.001 units doesn't count as drawn. The rest is room for error.
const hairline = Gauge { width: 0.00101 }

// A region's width varies, so each part is probed at all of these parameters to find a wide place.
const stations = [0.5, 0.33, 0.67, 0.18, 0.82, 0.07, 0.93, 0.005, 0.995]

// A point inside a contour, and the holes that cover it.
data Sample { at: Vector, cover: List<Size> }

// Returns none if the point is outside the contour, or too near an outline to tell.
fn sample_at(survey: Survey, contour: Size, holes: [Size], at: Vector, gauge: Gauge) -> Sample? {
  turns = try survey.winding(contour, at, gauge.margin())
  if turns == 0 { return none }
  var cover = List<Size>()
  for hole in holes {
    if turns * (try survey.winding(hole, at, gauge.margin())) < 0 { cover.push(hole) }
  }

  Sample { at, cover }
}

// Samples each region that the holes divide a contour into, and returns the first that's wanted.
fn find_sample(
  survey: Survey,
  contour: Size,
  holes: [Size],
  gauge: Gauge,
  is_wanted: fn(Sample) -> Bool,
) -> Sample? {
  members = Set.of([contour] + holes)
  for piece in members.keys().flat_map(member => survey.figure.spans[member].indexes()) {
    bounds = survey.figure.pieces[piece].bounds
    near = holes.filter(hole => survey.bounds(hole).is_near(bounds, gauge.width))
    for part in survey.parts(piece, other => members.has(other)) {
      for t in stations.first_items(if gauge == parts.finest { 1 } else { stations.size }) {
        for probe in gauge.probes(part, t) {
          sample = sample_at(survey, contour, near, probe, gauge) else continue
          if is_wanted(sample) { return sample }
        }
      }
    }
  }

  none
}

// Returns the other contours that reach into this one's bounds, in rising order.
fn contours_near(survey: Survey, contour: Size) -> List<Size> {
  figure = survey.figure
  var near =
    figure.pieces_near(survey.bounds(contour), 0.0).map(piece => figure.pieces[piece].contour)
  near.dedup()
  near.filter(other => other != contour)
}

fn sticks_out(survey: Survey, hole: Size, contour: Size) -> Bool {
  outside = find_sample(survey, hole, [contour], parts.finest, sample => {
    survey.winding(contour, sample.at, parts.finest.margin()) == 0
  })

  outside is not none
}

// The holes that have come to fill a contour, and a point of it that they didn't cover before.
pub data Filling { holes: List<Size>, at: Vector }

// A contour's holes are those that run against it, and were drawn smaller or come out within it.
// Being smaller takes in one that pokes out. Being within is for a bow tie, whose areas cancel.
pub fn new_filling(contour: Size, before: Survey, after: Survey) -> Filling? {
  bounds = after.bounds(contour)
  var holes = contours_near(after, contour).filter(other => {
    before.size(other) < before.size(contour) or bounds.union(after.bounds(other)) == bounds
  })

  if holes.is_empty() { return none }

  // Nearly every contour shows some ink at the first probe.
  if find_sample(after, contour, holes, parts.finest, sample => sample.cover.is_empty())
      is not none {
    return none
  }

  holes.retain(
    hole => before.size(hole) < before.size(contour) or not sticks_out(after, hole, contour)
  )
  var covers = Set<List<Size>>()
  _ = find_sample(after, contour, holes, parts.finest, sample => {
    covers.add(sample.cover)
    false
  })

  // Some holes may have filled it as drawn, and that doesn't excuse the others. So a point is lost
  // if the holes that didn't cover it now cover every region.
  lost = try find_sample(before, contour, holes, hairline, sample => {
    covers.all(cover => cover.any(hole => not sample.cover.has(hole)))
      and sample_at(after, contour, holes, sample.at, hairline) != sample
  })

  Filling { holes, at: lost.at }
}
