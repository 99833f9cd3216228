// Catches a tiny contour that hops right over another. No crossing is left to show for that, but a
// hole may have become ink.
import ./circuit { Circuit }
import ./curve { Curve, Vector }
import ./figure { Figure }
import ./outline { Point }
import ./polyline { Stretch, contact_distance }

// A contour, and another that's near enough for it to hop over.
pub data Neighbors { contour: Size, wall: Size, wall_piece: Size }

// All of a contour has to be within `distance` of a wall to get over it, so one point is tested.
pub fn neighbors(original: Figure, distance: F64) -> List<Neighbors> {
  claim every pair in result { pair.contour < original.spans.size }

  var found = List<Neighbors>()
  for contour, span in original.spans {
    start = original.pieces[span.first].curve.a
    for wall_piece in original.pieces_near(start.bounds(), distance) {
      wall = original.pieces[wall_piece].contour
      if wall != contour { found.push(Neighbors { contour, wall, wall_piece }) }
    }
  }

  found.dedup_by(pair => (pair.contour, pair.wall))
  found
}

fn stretch_winding(stretch: Stretch, point: Point) -> Int? {
  if stretch.chord.distance_to(point) > contact_distance + stretch.sag() {
    return stretch.chord.winding(point)
  }

  if stretch.is_one_edge() { return none }
  halves = stretch.halves()
  (try stretch_winding(halves[0], point)) + (try stretch_winding(halves[1], point))
}

// A closed path and its wall, either before or after rounding.
pub data Scene { figure: read Figure, path: Circuit, wall: Circuit }

fn Scene.middle_of(self, segment: Size) -> Point {
  @path.curve(@figure, segment).at(0.5).to_point()
}

// If this is false, some of the path is more than `distance` from the wall.
pub fn Scene.is_by_wall(self, distance: F64) -> Bool {
  for segment in 0..@path.segment_count() {
    middle = Vector.of(@middle_of(segment)).bounds()
    if @wall.curves_near(@figure, middle, distance).is_empty() { return false }
  }

  true
}

fn Scene.wall_near(self, point: Point) -> List<Curve> {
  @wall.curves_near(@figure, Vector.of(point).bounds(), 2.0 * contact_distance)
}

// Whether a segment's middle is off the wall. Unlike `side`, it doesn't go all round the wall.
fn Scene.is_clear(self, segment: Size) -> Bool {
  point = @middle_of(segment)
  @wall_near(point).all(curve => stretch_winding(Stretch.whole(curve), point) is not none)
}

// Counts the turns that the wall makes round a segment's middle.
fn Scene.side(self, segment: Size) -> Int {
  point = @middle_of(segment)
  var turns = 0
  for i in 0..@wall.segment_count() { turns += @wall.chord(@figure, i).winding(point) }

  // Only a curve that's near the point can pass it on the other side from its chord.
  for curve in @wall_near(point) {
    stretch = Stretch.whole(curve)
    turns -= stretch.chord.winding(point)
    turns += stretch_winding(stretch, point) else panic("the segment is clear of the wall")
  }

  turns
}

// True if each segment that's clear of the wall both before and after has changed sides. Where the
// two share edges there may be no such segment, and then different segments show the two sides.
pub fn changes_sides(before: Scene, after: Scene) -> Bool {
  segments = List.filled_by(before.path.segment_count(), i => i)
  var has_changed = false
  for segment in segments {
    if not after.is_clear(segment) or not before.is_clear(segment) { continue }
    if before.side(segment) == after.side(segment) { return false }
    has_changed = true
  }

  if has_changed { return true }
  was = segments.first_where(segment => before.is_clear(segment)) else return false
  now = segments.first_where(segment => after.is_clear(segment)) else return false
  before.side(was) != after.side(now)
}

fn Neighbors.scene(self, figure: Figure) -> Scene {
  Scene {
    figure,
    path: Circuit.whole(figure.spans[@contour]),
    wall: Circuit.whole(figure.spans[@wall]),
  }
}

pub fn Neighbors.has_jumped(self, original: Figure, rounded: Figure) -> Bool {
  changes_sides(@scene(original), @scene(rounded))
}
