// Catches a tiny contour that hops right over another. No crossing is left to show for that, but a
// hole may have become ink.
import ./curve { Vector }
import ./figure { Figure }
import ./outline { Point }
import ./polyline { Stretch, contact_distance }

// A contour, and another that's near enough for it to hop over.
pub data Neighbors { contour: Size, wall: Size, wall_piece: Size }

// All of a contour has to be within `distance` of a wall to get over it, so one point is tested.
pub fn neighbors(original: Figure, distance: F64) -> List<Neighbors> {
  claim every pair in result { pair.contour < original.spans.size }

  var found = List<Neighbors>()
  for contour, span in original.spans {
    start = original.pieces[span.first].curve.a
    for wall_piece in original.pieces_near(start.bounds(), distance) {
      wall = original.pieces[wall_piece].contour
      if wall != contour { found.push(Neighbors { contour, wall, wall_piece }) }
    }
  }

  found.dedup_by(pair => (pair.contour, pair.wall))
  found
}

fn stretch_winding(stretch: Stretch, point: Point) -> Int? {
  if stretch.chord.distance_to(point) > contact_distance + stretch.sag() {
    return stretch.chord.winding(point)
  }

  if stretch.is_one_edge() { return none }
  halves = stretch.halves()
  (try stretch_winding(halves[0], point)) + (try stretch_winding(halves[1], point))
}

// Counts the turns that a contour makes round a point. Returns none if the point is on it.
fn winding(figure: Figure, contour: Size, point: Point) -> Int? {
  var turns = 0
  for piece in figure.spans[contour].indexes() {
    turns += try stretch_winding(Stretch.whole(figure.pieces[piece].curve), point)
  }

  turns
}

fn middle_of(figure: Figure, piece: Size) -> Point { figure.pieces[piece].curve.at(0.5).to_point() }

// Whether a piece's middle is off the wall. Unlike `side`, it doesn't go all round the wall.
fn Neighbors.is_clear(self, figure: Figure, piece: Size) -> Bool {
  point = middle_of(figure, piece)
  figure.pieces_near(Vector.of(point).bounds(), 2.0 * contact_distance).all(near => {
    figure.pieces[near].contour != @wall
      or stretch_winding(Stretch.whole(figure.pieces[near].curve), point) is not none
  })
}

fn Neighbors.side(self, figure: Figure, piece: Size) -> Int {
  winding(figure, @wall, middle_of(figure, piece)) else panic("the piece is clear of the wall")
}

// True if each piece that's clear of the wall both before and after has changed sides. Where the
// contours share edges there may be no such piece, and then different pieces show the two sides.
pub fn Neighbors.has_jumped(self, original: Figure, rounded: Figure) -> Bool {
  pieces = original.spans[@contour].indexes()
  var has_changed = false
  for piece in pieces {
    if not @is_clear(rounded, piece) or not @is_clear(original, piece) { continue }
    if @side(original, piece) == @side(rounded, piece) { return false }
    has_changed = true
  }

  if has_changed { return true }
  before = pieces.first_where(piece => @is_clear(original, piece)) else return false
  after = pieces.first_where(piece => @is_clear(rounded, piece)) else return false
  @side(original, before) != @side(rounded, after)
}
