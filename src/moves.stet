// The one-unit steps that the search may take around a fault.
import ./figure { Figure, PointId }
import ./outline { Axis }

pub type Freedom =
  | aligned  // Points that were level or plumb with their neighbors move with them.
  | loose    // Each point may also move alone.

// One unit along an axis, for the point at this index of a Neighborhood's `points`.
pub data Shift { point: Size, axis: Axis, way: Int }

pub data Neighborhood { points: List<PointId> = [], moves: List<List<Shift>> = [] }

// Returns the next point round the contour if `way` is 1, and the one before if it's -1.
fn next_point(figure: Figure, id: PointId, way: Int) -> PointId {
  slot = id.slot + way
  if 0 <= slot <= figure.pieces[id.piece].segment.handles.size { return PointId { ..id, slot } }
  piece = figure.along(id.piece, way)
  PointId { piece, slot: if way > 0 { 0 } else { figure.pieces[piece].segment.handles.size } }
}

// Returns the unbroken run of points around `id` that share its coordinate on this axis. Moving
// them together keeps stems straight, and handles level at an extremum.
fn aligned_run(original: Figure, id: PointId, axis: Axis) -> List<PointId> {
  var run: List<PointId> = [id]
  for way in [1, -1] {
    var next = next_point(original, id, way)
    while original.point(next).on(axis) == original.point(id).on(axis) {
      if next == id { return run }
      run.push(next)
      next = next_point(original, next, way)
    }
  }

  run
}

// Adds a move in each of the eight directions, which takes some points along x and some along y.
fn Neighborhood.add_moves(edit self, along_x: [PointId], along_y: [PointId]) {
  (xs, ys) = (along_x.map(id => @index_of(id)), along_y.map(id => @index_of(id)))
  for dx in -1..=1 {
    for dy in -1..=1 {
      var shifts = List<Shift>()
      if dx != 0 {
        shifts.append(xs.map(point => Shift { point, axis: :x, way: dx }))
      }

      if dy != 0 {
        shifts.append(ys.map(point => Shift { point, axis: :y, way: dy }))
      }

      if not shifts.is_empty() { @moves.push(shifts) }
    }
  }
}

fn Neighborhood.index_of(edit self, id: PointId) -> Size {
  if @points.find(id) is some(index) { return index }
  @points.push(id)
  @points.size - 1
}

// Returns a point's group, and the group of each point that's tied to those.
fn moving_with(
  start: PointId,
  ties: [(PointId, PointId)],
  group: fn(PointId) -> List<PointId>,
) -> List<PointId> {
  var ids = group(start)
  while ties.first_where(((a, b)) => ids.has(a) != ids.has(b)) is some((first, second)) {
    for id in group(first) + group(second) { ids.push_unique(id) }
  }

  ids
}

// Returns the control points of these pieces, including both their ends.
pub fn points_of(figure: Figure, pieces: [Size]) -> Set<PointId> {
  var ids = Set<PointId>()
  for piece in pieces {
    ids.extend(figure.point_ids(piece))
    ids.add(PointId { piece: figure.along(piece, 1), slot: 0 })
  }

  ids
}

// Lists the moves of each control point of these pieces. The two points of a tie move together.
pub fn around(
  original: Figure,
  pieces: [Size],
  freedom: Freedom,
  ties: [(PointId, PointId)],
) -> Neighborhood {
  ids = points_of(original, pieces)

  // Following the ties any farther could drag a whole row of loops along.
  near = ties.filter(((a, b)) => ids.has(a) or ids.has(b))
  var neighborhood = Neighborhood {}
  for id in ids {
    neighborhood.add_moves(
      moving_with(id, near, each => aligned_run(original, each, :x)),
      moving_with(id, near, each => aligned_run(original, each, :y)),
    )

    if freedom == :loose {
      alone = moving_with(id, near, each => [each])
      neighborhood.add_moves(alone, alone)
    }
  }

  neighborhood
}

// Returns the moves that shift any of these points.
pub fn Neighborhood.moves_of(self, ids: [PointId]) -> List<List<Shift>> {
  @moves.filter(shifts => shifts.any(shift => ids.has(@points[shift.point])))
}

// Returns the pieces whose faults these moves can change, in rising order. A point shapes its own
// piece and perhaps the one before, and each piece is compared with those on either side.
pub fn Neighborhood.affected_pieces(self, figure: Figure) -> List<Size> {
  var pieces = Set<Size>()
  for id in @points {
    for offset in (if id.slot == 0 { -2 } else { -1 })..=1 {
      pieces.add(figure.along(id.piece, offset))
    }
  }

  pieces.keys().sorted()
}
