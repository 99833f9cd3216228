// Straight lines between exact points.
import ./curve { Vector }
import ./outline { Point }

pub data Chord { start: Point, end: Point }

// Positive if the point is on the left.
fn Chord.turn_to(self, point: Point) -> i128 {
  i128(@end.x - @start.x) * (point.y - @start.y) - i128(@end.y - @start.y) * (point.x - @start.x)
}

// Returns 1 if the point is on the left, and -1 if it's on the right. A point on the line counts as
// moved by `nudge` times (ε, ε²), so only a chord with no length returns 0.
fn Chord.side(self, point: Point, nudge: Int) -> Int {
  turn = @turn_to(point)
  if turn != 0 { return Int(turn.sign()) }
  nudge * if @end.y != @start.y { (@start.y - @end.y).sign() } else { (@end.x - @start.x).sign() }
}

// Returns 1 if `other` crosses from right to left, -1 if from left to right, and otherwise 0.
// It's always `other` that's nudged, and always the same way, so the sum over two chains of chords
// is right even where they share a corner or run along each other.
pub fn Chord.crossing(self, other: Chord) -> Int {
  side = @side(other.end, 1)
  if side == @side(other.start, 1) or other.side(@start, -1) == other.side(@end, -1) {
    0
  } else {
    side
  }
}

pub fn Chord.distance_to(self, point: Point) -> F64 {
  Vector.of(point).distance_to_line(Vector.of(@start), Vector.of(@end))
}

// Where two chords come closest, and how close that is.
pub data Approach { at: Vector, distance: F64 }

pub fn Chord.approach(self, other: Chord) -> Approach {
  if @crossing(other) != 0 {
    (before, after) = (F64(@turn_to(other.start)), F64(@turn_to(other.end)))
    at = Vector.of(other.start).mix(Vector.of(other.end), before / (before - after))
    return Approach { at, distance: 0.0 }
  }

  var best = Approach { at: Vector.of(@start), distance: other.distance_to(@start) }
  for (chord, point) in [(other, @end), (self, other.start), (self, other.end)] {
    distance = chord.distance_to(point)
    if distance < best.distance { best = Approach { at: Vector.of(point), distance } }
  }

  best
}
