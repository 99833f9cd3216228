// The outlines of glyphs, in exact coordinates.

// Coordinates count millionths, so this is one font unit.
pub const unit = 1_000_000

// Font formats stop at 32,767. This limit keeps floating-point error far below a millionth.
pub const max_units = 1_000_000

pub type Coordinate = Int where -max_units * unit <= it <= max_units * unit

pub data Point { x: Coordinate, y: Coordinate }

pub spec fn Point.is_whole(self) -> Bool { @x % unit == 0 and @y % unit == 0 }

pub type Axis = x | y

pub fn Point.on(self, axis: Axis) -> Coordinate {
  match axis {
    :x => @x
    :y => @y
  }
}

pub fn Point.set(edit self, axis: Axis, value: Coordinate) {
  match axis {
    :x => @x = value
    :y => @y = value
  }
}

// A line has no handles, a quadratic curve has one and a cubic curve has two.
pub type Handles = List<Point> where it.size <= 2

// A segment has no end of its own. It ends where the next one starts, and the last one ends where
// the first starts, so an open contour can't be represented.
pub data Segment { start: Point, handles: Handles = [] }

// Slot 0 is a segment's start, and the slots after it are its handles.
pub fn Segment.point(self, slot: Size) -> Point {
  if slot == 0 { @start } else { @handles[slot - 1] }
}

pub fn Segment.with_point(self, slot: Size, point: Point) -> Segment {
  var moved = self
  if slot == 0 { moved.start = point } else { moved.handles[slot - 1] = point }
  moved
}

pub data Contour { segments: List<Segment> } where segments.size > 0

pub spec fn Contour.is_whole(self) -> Bool {
  every segment in @segments {
    segment.start.is_whole() and every handle in segment.handles { handle.is_whole() }
  }
}

// All the control points of a segment, including both ends.
pub type Controls = List<Point> where 2 <= it.size <= 4

pub fn Segment.controls(self, end: Point) -> Controls {
  match @handles {
    [] => [@start, end]
    [handle] => [@start, handle, end]
    else => [@start, @handles[0], @handles[1], end]
  }
}

pub fn Contour.controls(self, index: Size) -> Controls {
  require index < @segments.size

  // Each segment ends where the next begins, all the way round.
  claim result[0] == @segments[index].start
  claim result[result.size - 1] == @segments[(index + 1) % @segments.size].start

  @segments[index].controls(@segments[(index + 1) % @segments.size].start)
}

pub fn Contour.all_controls(self) -> List<Controls> {
  List.filled_by(@segments.size, index => @controls(index))
}
