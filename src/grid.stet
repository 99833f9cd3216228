// Rounds to whole font units.
import ./figure { Figure, PointId }
import ./outline { Coordinate, Point, Segment, unit }

// Halves always go up, even below zero, so that a stem keeps its width wherever it stands.
pub fn nearest(value: Coordinate) -> Coordinate {
  claim result % unit == 0
  claim -unit / 2 < result - value <= unit / 2

  (value + unit / 2).floor_div(unit) * unit
}

pub fn nearest_point(point: Point) -> Point { Point { x: nearest(point.x), y: nearest(point.y) } }

// The point is on whole units, within `reach` of the ideal's nearest grid point along each axis.
pub spec fn is_in_reach(point: Point, ideal: Point, reach: Int) -> Bool {
  point.is_whole()
    and (point.x - nearest(ideal.x)).abs() <= reach * unit
    and (point.y - nearest(ideal.y)).abs() <= reach * unit
}

spec fn rounds(segment: Segment, ideal: Segment, reach: Int) -> Bool {
  segment.handles.size == ideal.handles.size
    and is_in_reach(segment.start, ideal.start, reach)
    and every i, handle in segment.handles { is_in_reach(handle, ideal.handles[i], reach) }
}

// The figures have the same contours and kinds of segment, and each point is in reach of its own.
pub spec fn is_rounding(rounded: Figure, original: Figure, reach: Int) -> Bool {
  rounded.spans == original.spans
    and rounded.pieces.size == original.pieces.size
    and every index, piece in rounded.pieces {
      rounds(piece.segment, original.pieces[index].segment, reach)
    }
}

pub fn nearest_figure(original: Figure) -> Figure {
  claim is_rounding(result, original, 0)

  var rounded = original
  for index, piece in original.pieces {
    invariant every i, each_piece in rounded.pieces {
      if i < index {
        rounds(each_piece.segment, original.pieces[i].segment, 0)
      } else {
        each_piece.segment == original.pieces[i].segment
      }
    }

    rounded.move(PointId { piece: index, slot: 0 }, nearest_point(piece.segment.start))
    for i, handle in piece.segment.handles {
      invariant every other, each_piece in rounded.pieces {
        (if other < index {
          rounds(each_piece.segment, original.pieces[other].segment, 0)
        }) and (if other > index { each_piece.segment == original.pieces[other].segment })
      }

      spec now = rounded.pieces[index].segment

      invariant now.handles.size == piece.segment.handles.size
        and is_in_reach(now.start, piece.segment.start, 0)
      invariant every done in 0..i {
        is_in_reach(now.handles[done], piece.segment.handles[done], 0)
      }

      rounded.move(PointId { piece: index, slot: i + 1 }, nearest_point(handle))
    }
  }

  rounded
}

pub fn has(point: Point) -> Bool { point.x % unit == 0 and point.y % unit == 0 }

test nearest {
  499_999  => 0
  500_000  => 1_000_000
  -500_000 => 0
  -500_001 => -1_000_000
}
