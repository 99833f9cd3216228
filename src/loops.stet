// Remembers the loops that pinches divide a contour into, to keep each as a contour would be kept.
import ./circuit { Circuit }
import ./curve { Curve, Vector }
import ./direction { Direction }
import ./figure { Figure, Span }
import ./nesting { Scene }
import ./outline { Point }
import ./parts { Survey }
import ./pinches { Pinch }
import ./polyline { contact_distance }

// The area that a path sweeps, as `swept_area` counts it, and how far it moves along the two axes.
data Sweep { area: i128 = 0, length: i128 = 0 }

// Adds a segment that has no extremum between its ends.
fn Sweep.add(edit self, area: i128, start: Point, end: Point) {
  @area += area
  @length += (end.x - start.x).abs() + (end.y - start.y).abs()
}

// Running totals round one contour, so that measuring a loop doesn't take a walk along it.
pub type Totals { sweeps: List<Sweep> }

pub fn Totals.of(figure: Figure, contour: Size) -> Totals {
  span = figure.spans[contour]
  var sweep = Sweep {}, sweeps: List<Sweep> = [Sweep {}]
  for piece in figure.pieces[span.first..span.first + span.size] {
    sweep.add(piece.area, piece.segment.start, piece.end)
    sweeps.push(sweep)
  }

  Totals { sweeps }
}

fn Totals.around(self, circuit: Circuit) -> Sweep {
  (size, end) = (circuit.span.size, circuit.offset + circuit.piece_count)
  (from, to, lap) = (@sweeps[circuit.offset], @sweeps[end % size], @sweeps[end - end % size])
  var sweep = Sweep {
    area: lap.area + to.area - from.area,
    length: lap.length + to.length - from.length,
  }

  for controls in circuit.seam {
    sweep.add(direction.swept_area(controls), controls[0], controls[controls.size - 1])
  }

  sweep
}

// Cutting a curve at its extrema and at a pinch moves it by less than this many millionths.
const cutting_error = 2

// A net area that the cuts could account for counts as zero.
fn direction_of(circuit: Circuit, figure: Figure, totals: Totals) -> Direction {
  sweep = totals.around(circuit)
  area = if sweep.area.abs() > 60 * cutting_error * sweep.length { sweep.area } else { 0 }
  direction.of_path(area, () => circuit.all_controls(figure))
}

// A loop's wall is the rest of its contour.
fn scene_of(pinch: Pinch, figure: Figure) -> Scene {
  placed = pinch.within(figure)
  Scene { figure, path: placed.circuit(figure), wall: placed.mirrored().circuit(figure) }
}

pub type Loop { pub readonly pinch: Pinch, direction: Direction, can_jump: Bool }

// Returns the loops of each contour. One that's within `distance` of the rest could hop over it.
// Nothing that was drawn flat has a loop to keep.
pub fn by_contour(
  original: Figure,
  found: [Pinch],
  directions: [Direction],
  distance: F64,
) -> List<List<Loop>> {
  var loops = List.filled(original.spans.size, List<Loop>())
  for contour, own in found.group_by(pinch => original.pieces[pinch.from.piece].contour) {
    if directions[contour] == :flat { continue }
    totals = Totals.of(original, contour)
    for pinch in own + own.map(each => each.mirrored()) {
      scene = scene_of(pinch, original)
      way = direction_of(scene.path, original, totals)
      if way == :flat { continue }
      loops[contour].push(Loop { pinch, direction: way, can_jump: scene.is_by_wall(distance) })
    }
  }

  loops
}

// `totals` are those of the loop's contour in the rounded figure.
pub fn Loop.keeps_direction(self, rounded: Figure, totals: Totals) -> Bool {
  direction.is_kept(
    @direction,
    direction_of(@pinch.within(rounded).circuit(rounded), rounded, totals),
  )
}

pub fn Loop.has_jumped(self, original: Figure, rounded: Figure) -> Bool {
  @can_jump and nesting.changes_sides(scene_of(@pinch, original), scene_of(@pinch, rounded))
}

// Returns the pieces of a loop along which it could change sides, in order. They're those that meet
// the rest, or are by the line that closes the pinch.
fn pieces_by_rest(placed: Pinch, survey: Survey) -> List<Size> {
  figure = survey.figure
  opening = placed.from.at(figure).bounds().union(placed.to.at(figure).bounds())
  var near = Set.of(figure.pieces_near(opening, contact_distance))
  (contour, rest) = (figure.pieces[placed.from.piece].contour, placed.mirrored())
  for (first, second) in survey.layout.own_meetings[contour] {
    if placed.spans(first) and rest.spans(second) { near.add(first) }
    if placed.spans(second) and rest.spans(first) { near.add(second) }
  }

  own = near.keys().filter(piece => placed.runs_along(figure, piece))
  own.sorted_by(piece => (piece - placed.from.piece).floor_mod(figure.spans[contour].size))
}

// Cuts those pieces where they meet the rest.
fn parts_by_rest(placed: Pinch, survey: Survey) -> List<Curve> {
  (figure, rest) = (survey.figure, placed.mirrored())
  var found = List<Curve>()
  for piece in pieces_by_rest(placed, survey) {
    curve = figure.pieces[piece].curve
    from = if piece == placed.from.piece { placed.from.t } else { 0.0 }
    to = if piece == placed.to.piece { placed.to.t } else { 1.0 }
    cuts = survey.cuts(piece, other => rest.runs_along(figure, other))
      + [placed.from, placed.to].map(end => curve.nearest(end.at(figure)).t)
    found.append(parts.between(curve, from, to, cuts))
  }

  found
}

// Lists the sides of the rest that a loop passes through, in order, as `Circuit.winding` counts.
fn sides_along(pinch: Pinch, survey: Survey) -> List<Int> {
  placed = pinch.within(survey.figure)
  wall = placed.mirrored().circuit(survey.figure)
  var sides = parts_by_rest(placed, survey)
    .filter_map(part => wall.winding(survey.figure, part.at(0.5), contact_distance))
  sides.dedup()
  sides
}

fn is_in_both_loops(scene: Scene, point: Vector) -> Bool {
  [scene.wall, scene.path].all(circuit => {
    circuit.winding(scene.figure, point, parts.finest.margin()) is some(turns) and turns != 0
  })
}

// Whether a loop and the rest have come to share some area that they didn't.
fn gains_overlap(pinch: Pinch, before: Survey, after: Survey) -> Bool {
  (was, now) = (scene_of(pinch, before.figure), scene_of(pinch, after.figure))
  parts_by_rest(pinch.within(after.figure), after).any(part => {
    parts.finest.probes(part).any(at => is_in_both_loops(now, at) and not is_in_both_loops(was, at))
  })
}

// Whether any part of the loop has changed sides, even a spike of no width, or the loop lay beside
// the rest and has come to overlap it.
pub fn Loop.gains_side_or_overlap(self, before: Survey, after: Survey) -> Bool {
  // One that never left the rest by more than a touch had no side.
  was = sides_along(@pinch, before)
  if was.is_empty() { return false }

  // An old crossing may slide or disappear, so the loop may skip some of its sides, but add none.
  now = sides_along(@pinch, after)
  var kept = 0
  for side in was {
    if now.get(kept) == side { kept += 1 }
  }

  if kept < now.size { return true }

  // Thin loops that lay side by side can land on each other, and then only their area has moved.
  was == [0]
    and gains_overlap(@pinch, before, after)
    and sides_along(@pinch.mirrored(), before) == [0]
}
