// Catches a tiny contour that hops right over another. No crossing is left to show for that, but a
// hole may have become ink.
import ./figure { Figure }
import ./outline { Point }
import ./polyline { Stretch, contact_distance }

// A contour, and another that's near enough for it to hop over.
pub data Neighbors { contour: Size, wall: Size, wall_piece: Size }

// All of a contour has to be within `distance` of a wall to get over it, so one point is tested.
pub fn neighbors(original: Figure, distance: F64) -> List<Neighbors> {
  claim every pair in result { pair.contour < original.spans.size }

  var found = List<Neighbors>()
  for contour, span in original.spans {
    start = original.pieces[span.first].curve.a
    for wall_piece in original.pieces_near(start.bounds(), distance) {
      wall = original.pieces[wall_piece].contour
      if wall != contour { found.push(Neighbors { contour, wall, wall_piece }) }
    }
  }

  found.dedup_by(pair => (pair.contour, pair.wall))
  found
}

fn stretch_winding(stretch: Stretch, point: Point) -> Int? {
  if stretch.chord.distance_to(point) > contact_distance + stretch.sag() {
    return stretch.chord.winding(point)
  }

  if stretch.is_one_edge() { return none }
  halves = stretch.halves()
  (try stretch_winding(halves[0], point)) + (try stretch_winding(halves[1], point))
}

// Counts the turns that a contour makes round a point. Returns none if the point is on it.
fn winding(figure: Figure, contour: Size, point: Point) -> Int? {
  var turns = 0
  for piece in figure.spans[contour].indexes() {
    turns += try stretch_winding(Stretch.whole(figure.pieces[piece].curve), point)
  }

  turns
}

fn Neighbors.side(self, figure: Figure, piece: Size) -> Int? {
  winding(figure, @wall, figure.pieces[piece].curve.at(0.5).to_point())
}

// True if no piece has kept its side, and the contour is on another side than it was. A piece whose
// middle is on the wall has no side, so the two sides may be shown by different pieces.
pub fn Neighbors.has_jumped(self, original: Figure, rounded: Figure) -> Bool {
  var sides_before = Set<Int>(), sides_after = Set<Int>()
  for piece in original.spans[@contour].indexes() {
    (before, after) = (@side(original, piece), @side(rounded, piece))
    if before is not none and before == after { return false }
    if before is some(side) { sides_before.add(side) }
    if after is some(side) { sides_after.add(side) }
  }

  sides_before.any(before => sides_after.any(after => after != before))
}
