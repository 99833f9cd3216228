// Catches a tiny contour that hops right over another. No crossing is left to show for that, but a
// hole may have become ink.
import ./circuit { Circuit }
import ./curve { Vector }
import ./figure { Figure }
import ./polyline { contact_distance }

// A contour, and another that's near enough for it to hop over.
pub data Neighbors { contour: Size, wall: Size, wall_piece: Size }

// All of a contour has to be within `distance` of a wall to get over it, so one point is tested.
pub fn neighbors(original: Figure, distance: F64) -> List<Neighbors> {
  claim every pair in result { pair.contour < original.spans.size }

  var found = List<Neighbors>()
  for contour, span in original.spans {
    start = original.pieces[span.first].curve.a
    for wall_piece in original.pieces_near(start.bounds(), distance) {
      wall = original.pieces[wall_piece].contour
      if wall != contour { found.push(Neighbors { contour, wall, wall_piece }) }
    }
  }

  found.dedup_by(pair => (pair.contour, pair.wall))
  found
}

// A closed path and its wall, either before or after rounding.
pub data Scene { figure: read Figure, path: Circuit, wall: Circuit }

fn Scene.middle_of(self, segment: Size) -> Vector { @path.curve(@figure, segment).at(0.5) }

// If this is false, some of the path is more than `distance` from the wall.
pub fn Scene.is_by_wall(self, distance: F64) -> Bool {
  for segment in 0..@path.segment_count() {
    middle = @middle_of(segment).bounds()
    if @wall.curves_near(@figure, middle, distance).is_empty() { return false }
  }

  true
}

// Whether a segment's middle is off the wall.
fn Scene.is_clear(self, segment: Size) -> Bool {
  @wall.is_clear_of(@figure, @middle_of(segment), contact_distance)
}

// Counts the turns that the wall makes round a segment's middle.
fn Scene.side(self, segment: Size) -> Int? {
  @wall.winding(@figure, @middle_of(segment), contact_distance)
}

// True if each segment that's clear of the wall both before and after has changed sides. Where the
// two share edges there may be no such segment, and then different segments show the two sides.
pub fn changes_sides(before: Scene, after: Scene) -> Bool {
  segments = List.filled_by(before.path.segment_count(), i => i)
  var has_changed = false
  for segment in segments {
    if not after.is_clear(segment) or not before.is_clear(segment) { continue }
    if before.side(segment) == after.side(segment) { return false }
    has_changed = true
  }

  if has_changed { return true }
  was = segments.first_where(segment => before.is_clear(segment)) else return false
  now = segments.first_where(segment => after.is_clear(segment)) else return false
  before.side(was) != after.side(now)
}

fn Neighbors.scene(self, figure: Figure) -> Scene {
  Scene {
    figure,
    path: Circuit.whole(figure.spans[@contour]),
    wall: Circuit.whole(figure.spans[@wall]),
  }
}

pub fn Neighbors.has_jumped(self, original: Figure, rounded: Figure) -> Bool {
  changes_sides(@scene(original), @scene(rounded))
}
