// What search.stet and smoothing.stet share: the points that one repair may move, and the ways to
// try other positions for them without going out of reach.
import ./figure { Figure }
import ./grid { is_in_reach, is_rounding }
import ./moves { Freedom, Neighborhood, Shift }
import ./outline { Coordinate, Point, unit }
import ./pinches { Pinch }

// Positions for a Neighborhood's points.
pub type Arrangement = List<Point>

pub data Workspace {
  freedom: Freedom,
  neighborhood: Neighborhood,
  ideal: List<Point>,  // Where its points are in the original.
  start: Arrangement,  // Where they were when the repair began.
}

// Takes in the points of these pieces. The two ends of a `held` pinch move together.
pub fn Workspace.around(
  pieces: [Size],
  original: Figure,
  rounded: Figure,
  freedom: Freedom,
  held: [Pinch],
) -> Workspace {
  ties = held.filter_map(pinch => pinch.points(original))
  neighborhood = moves.around(original, pieces, freedom, ties)
  ideal = neighborhood.points.map(id => original.point(id))
  start = neighborhood.points.map(id => rounded.point(id))
  Workspace { freedom, neighborhood, ideal, start }
}

// A search that found nothing, which isn't worth repeating until one of its points has moved, or
// its `problem` has changed.
pub data DeadEnd<Problem> { problem: Problem, freedom: Freedom, start: Arrangement }

pub fn Workspace.dead_end<Problem>(self, take problem: Problem) -> DeadEnd<Problem> {
  DeadEnd { problem, freedom: @freedom, start: @start }
}

// Sorts moves so that those which leave the points nearest to where they belong come first.
pub fn Workspace.in_order(self, options: [List<Shift>], from: [Point]) -> List<List<Shift>> {
  options.sorted_by(shifts => added_displacement(from, shifts, @ideal))
}

pub spec fn are_in_reach(points: [Point], ideal: [Point], reach: Int) -> Bool {
  points.size == ideal.size and every i, point in points { is_in_reach(point, ideal[i], reach) }
}

// Returns none if that would take a point more than `reach` from its nearest grid point.
pub fn shifted(points: [Point], shifts: [Shift], ideal: [Point], reach: Int) -> Arrangement? {
  proved require are_in_reach(points, ideal, reach)
  claim if result is some(after) { are_in_reach(after, ideal, reach) }

  var moved = copy points
  for shift in shifts {
    value = try Coordinate.of(moved[shift.point].on(shift.axis) + shift.way * unit)
    if (value - grid.nearest(ideal[shift.point].on(shift.axis))).abs() / unit > reach {
      return none
    }

    moved[shift.point].set(shift.axis, value)
  }

  moved
}

// How much a move adds to the sum of the points' squared distances from where they belong.
pub fn added_displacement(points: [Point], shifts: [Shift], ideal: [Point]) -> Int {
  shifts.sum(shift => {
    offset = points[shift.point].on(shift.axis) - ideal[shift.point].on(shift.axis)
    2 * offset * shift.way + unit
  })
}

pub spec fn fits(
  neighborhood: Neighborhood,
  points: [Point],
  original: Figure,
  reach: Int,
) -> Bool {
  points.size == neighborhood.points.size and every index, id in neighborhood.points {
    original.pieces.get(id.piece) is some(piece)
      and id.slot <= piece.segment.handles.size
      and is_in_reach(points[index], piece.segment.point(id.slot), reach)
  }
}

pub fn arrange(edit rounded: Figure, neighborhood: Neighborhood, points: [Point]) {
  claim every original: Figure, reach: Int {
    if is_rounding(old rounded, original, reach) and fits(neighborhood, points, original, reach) {
      is_rounding(rounded, original, reach)
    }
  }

  for index, id in neighborhood.points {
    if rounded.point(id) != points[index] { rounded.move(id, points[index]) }
  }
}
