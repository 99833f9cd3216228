// Compares a rounded glyph with its original, and lists each place where it breaks a rule.
import ./abutting { Pair }
import ./contacts { Contact }
import ./curve { Curve }
import ./deviation { Bound, Goal }
import ./direction { Direction }
import ./extrema
import ./faults { Depth, Fault, Reason }
import ./figure { Figure }
import ./font_units { Distance, in_units }
import ./holes
import ./loops { Loop, Totals }
import ./nesting { Neighbors }
import ./outline { Contour }
import ./overlaps { Overlaps }
import ./parts { Layout, Survey }
import ./pinches { Pinch }

pub type Rules {
  pub readonly original: Figure,
  directions: List<Direction>,
  loops: List<List<Loop>>,  // For each contour.
  overlaps: Overlaps,
  neighbors: List<Neighbors>,
  layout: Layout,
  meets_another: List<Bool>,  // For each contour.
  pairs: List<Pair>,          // The contours that meet.
  pub readonly tolerance: Distance,
  pub readonly gap: Distance,  // Unless it's 0, an original piece may hold a near extremum.
}
  claim @directions.size == @original.spans.size
  claim every pair in @neighbors { pair.contour < @original.spans.size }

// `drawn` is the contours as they were read, and `original` has their extrema added.
pub fn Rules.new(
  take original: Figure,
  drawn: [Contour],
  tolerance: Distance,
  gap: Distance = 0,
) -> Rules {
  require drawn.size == original.spans.size

  directions = drawn.map(contour => direction.of(contour))
  found = contacts.find(original, original.indexes())
  hop = 2.0 * in_units(tolerance)
  own_loops = loops.by_contour(original, pinches.among(found, original, drawn), directions, hop)
  neighbors = nesting.neighbors(original, hop)
  pairs = abutting.pairs(original, found, directions)
  layout = Layout.of(original, found)
  var meets_another = List.filled(original.spans.size, false)
  for pair in pairs {
    (meets_another[pair.first], meets_another[pair.second]) = (true, true)
  }

  Rules {
    original,
    directions,
    loops: own_loops,
    overlaps: Overlaps.of(found),
    neighbors,
    layout,
    meets_another,
    pairs,
    tolerance,
    gap,
  }
}

pub fn Rules.loop_count(self) -> Int { @loops.sum(own => own.size) }

// A bound that's above a thousandth by less than this is floating-point noise. Without it, a point
// that moves by exactly the tolerance could be refused.
const noise = 1e-6

fn round_up(distance: F64) -> Distance {
  // No two points of a glyph are anywhere near this far apart.
  claim if 0.0 <= distance <= 1e7 { distance - 0.000002 <= in_units(result) <= distance + 0.001 }

  Distance.units(((distance - noise) * 1000.0).ceil().to_int() else panic("a bound is finite"))
}

// A piece's ends may slide along the outline, so it's also compared with the pieces on each side.
fn curves_around(figure: Figure, piece: Size) -> [Curve; 3] {
  (before, after) = (figure.along(piece, -1), figure.along(piece, 1))
  [figure.pieces[piece].curve, figure.pieces[before].curve, figure.pieces[after].curve]
}

// Bounds the distance in both directions, from the rounded piece to the original outline and from
// the original piece to the rounded outline.
fn Rules.piece_deviation(self, rounded: Figure, piece: Size, goal: Goal) -> Bound {
  (before, after) = (@original.pieces[piece].curve, rounded.pieces[piece].curve)
  gap = before.gap(after)
  if gap <= goal.enough { return Bound { distance: gap, at: before.a } }
  outward = deviation.farthest(after, curves_around(@original, piece), goal)
  inward = deviation.farthest(before, curves_around(rounded, piece), goal)
  worse = if outward.distance > inward.distance { outward } else { inward }
  Bound { ..worse, distance: min(worse.distance, gap) }
}

// A bound that's only refined until it's clear whether the piece is within the tolerance.
fn Rules.rough_bound(self, rounded: Figure, piece: Size) -> Bound {
  @piece_deviation(rounded, piece, Goal {
    enough: in_units(@tolerance) + noise / 2.0,
    slack: 0.005,
  })
}

pub fn Rules.tolerance_fault(self, rounded: Figure, piece: Size) -> Fault? {
  claim (result is none) == (round_up(@rough_bound(rounded, piece).distance) <= @tolerance)

  bound = @rough_bound(rounded, piece)
  distance = round_up(bound.distance)
  if distance <= @tolerance { return none }
  Fault { reason: :too_far(distance), piece, at: bound.at, pieces: [piece] }
}

fn extremum_fault(rounded: Figure, piece: Size) -> Fault? {
  claim (result is not none) == extrema.turns_back(rounded.pieces[piece].controls())

  if not extrema.turns_back(rounded.pieces[piece].controls()) { return none }
  Fault { reason: :turns_back, piece, at: rounded.pieces[piece].curve.at(0.5), pieces: [piece] }
}

fn Rules.direction_fault(self, rounded: Figure, contour: Size) -> Fault? {
  claim (result is none) == direction.is_kept(@directions[contour], rounded.direction(contour))

  if direction.is_kept(@directions[contour], rounded.direction(contour)) { return none }
  pieces = rounded.spans[contour].indexes()
  piece = pieces[0]
  Fault { reason: :loses_direction, piece, at: @original.pieces[piece].curve.a, pieces }
}

fn contact_fault(contact: Contact) -> Fault {
  meeting = contact.meetings[0]
  reason: Reason = if contact.crossing == 0 { :touches } else { :crosses }
  pieces = Set.of(
    contact.meetings.map(each => each.first) + contact.meetings.map(each => each.second)
  ).keys()
  Fault { reason, piece: meeting.first, at: meeting.at, other: meeting.second, pieces }
}

fn Rules.jump_fault(self, rounded: Figure, pair: Neighbors) -> Fault? {
  claim (result is not none) == pair.has_jumped(@original, rounded)

  if not pair.has_jumped(@original, rounded) { return none }
  var pieces = rounded.spans[pair.contour].indexes()
  piece = pieces[0]
  pieces.push(pair.wall_piece)
  Fault {
    reason: :jumps,
    piece,
    at: @original.pieces[piece].curve.a,
    other: pair.wall_piece,
    pieces,
  }
}

fn Rules.drawn(self) -> Survey { Survey { figure: @original, layout: @layout } }

fn Rules.overlap_fault(self, rounded: Figure, layout: Layout, pair: Pair) -> Fault? {
  claim (result is none) == (pair.new_overlap(@drawn(), Survey { figure: rounded, layout }) is none)

  spot = try pair.new_overlap(@drawn(), Survey { figure: rounded, layout })
  Fault {
    reason: :overlaps,
    piece: spot.piece,
    at: spot.at,
    other: rounded.nearest_piece(pair.partner_of(rounded.pieces[spot.piece].contour), spot.at),
    pieces: rounded.spans[pair.first].indexes() + rounded.spans[pair.second].indexes(),
    depth: :regions,
  }
}

fn Rules.filling_fault(self, rounded: Figure, layout: Layout, contour: Size) -> Fault? {
  claim (result is none)
    == (holes.new_filling(contour, @drawn(), Survey { figure: rounded, layout }) is none)

  filling = try holes.new_filling(contour, @drawn(), Survey { figure: rounded, layout })
  piece = @original.nearest_piece(contour, filling.at)
  edge = @original.pieces[piece].curve
  Fault {
    reason: :is_filled,
    piece,
    at: edge.at(edge.nearest(filling.at).t),
    pieces: ([contour] + filling.holes).flat_map(each => rounded.spans[each].indexes()),
    depth: :regions,
  }
}

fn Rules.loop_fault(self, rounded: Figure, totals: Totals, own_loop: Loop) -> Fault? {
  claim (result is none)
    == (own_loop.keeps_direction(rounded, totals) and not own_loop.has_jumped(@original, rounded))

  is_kept = own_loop.keeps_direction(rounded, totals)
  if is_kept and not own_loop.has_jumped(@original, rounded) { return none }
  reason: Reason = if is_kept { :loop_jumps } else { :loop_loses_direction }
  @fault_at(own_loop.pinch, reason, :outlines)
}

fn Rules.fault_at(self, pinch: Pinch, reason: Reason, depth: Depth) -> Fault {
  pieces = pinch.pieces(@original)
  Fault { reason, piece: pieces[0], at: pinch.from.at(@original), pieces, pinch, depth }
}

fn Rules.spike_fault(self, rounded: Figure, layout: Layout, own_loop: Loop) -> Fault? {
  claim (result is not none) == own_loop.has_strayed(@drawn(), Survey { figure: rounded, layout })

  if not own_loop.has_strayed(@drawn(), Survey { figure: rounded, layout }) { return none }
  @fault_at(own_loop.pinch, :loop_jumps, :regions)
}

// No loop that runs along this piece has a fault.
pub spec fn Rules.keeps_loops_along(self, rounded: Figure, piece: Size) -> Bool {
  rounded.pieces.get(piece) is some(found)
    and @loops.get(found.contour) is some(own)
    and every each in own {
      if each.pinch.spans(piece) {
        @loop_fault(rounded, Totals.of(rounded, found.contour), each) is none
      }
    }
}

// Lists the faults of a contour's loops that any of these pieces shape.
fn Rules.loop_faults(self, rounded: Figure, contour: Size, pieces: [Size]) -> List<Fault> {
  claim if result.is_empty() {
    every piece in pieces {
      if rounded.pieces.get(piece)?.contour == contour { @keeps_loops_along(rounded, piece) }
    }
  }

  if @loops[contour].is_empty() { return [] }
  own = pieces.filter(piece => rounded.pieces[piece].contour == contour)
  totals = Totals.of(rounded, contour)
  @loops[contour].filter_map(each => {
    if own.any(piece => each.pinch.spans(piece)) {
      @loop_fault(rounded, totals, each)
    } else {
      none
    }
  })
}

// Returns the contours that these pieces belong to, which are in rising order.
fn contours_of(figure: Figure, pieces: [Size]) -> List<Size> {
  claim every piece in pieces { result.has(figure.pieces[piece].contour) }

  var contours = pieces.map(piece => figure.pieces[piece].contour)
  contours.dedup()
  contours
}

// The piece's contour isn't filled or overlapped, and no loop that begins on it has strayed.
pub spec fn Rules.keeps_regions_by(self, rounded: Figure, layout: Layout, piece: Size) -> Bool {
  rounded.pieces.get(piece) is some(found)
    and (if @meets_another.get(found.contour) == true {
      @filling_fault(rounded, layout, found.contour) is none
    })
    and (every pair in @pairs {
      if pair.first == found.contour { @overlap_fault(rounded, layout, pair) is none }
    })
    and @loops.get(found.contour) is some(own)
    and every each in own {
      if each.pinch.from.piece == piece { @spike_fault(rounded, layout, each) is none }
    }
}

fn Rules.spike_faults(
  self,
  rounded: Figure,
  layout: Layout,
  contour: Size,
  pieces: [Size],
) -> List<Fault> {
  claim if result.is_empty() {
    @loops.get(contour) is some(own) and every each in own {
      if pieces.has(each.pinch.from.piece) { @spike_fault(rounded, layout, each) is none }
    }
  }

  @loops[contour].filter_map(each => {
    if pieces.has(each.pinch.from.piece) or pieces.has(each.pinch.to.piece) {
      @spike_fault(rounded, layout, each)
    } else {
      none
    }
  })
}

// Lists the faults of the regions by these pieces.
fn Rules.region_faults(self, rounded: Figure, layout: Layout, pieces: [Size]) -> List<Fault> {
  claim if result.is_empty() {
    every piece in pieces { @keeps_regions_by(rounded, layout, piece) }
  }

  contours = contours_of(rounded, pieces)
  overlapping = @pairs.filter_map(pair => {
    if contours.has(pair.first) or contours.has(pair.second) {
      @overlap_fault(rounded, layout, pair)
    } else {
      none
    }
  })

  // A hole can't reach its contour's outline without a contact, and a new one is a fault already.
  filled = contours.filter_map(contour => {
    if @meets_another[contour] { @filling_fault(rounded, layout, contour) } else { none }
  })

  spikes = contours.flat_map(contour => @spike_faults(rounded, layout, contour, pieces))
  prove if spikes.is_empty() {
    every contour in contours { @spike_faults(rounded, layout, contour, pieces).is_empty() }
  }

  // Slivers that have landed on each other aren't also said to fill each other.
  alone = filled.filter(fault => not overlapping.any(other => other.pieces.has(fault.piece)))
  overlapping + alone + spikes
}

// Lists the faults of the outlines along these pieces, whose contacts are `found`.
fn Rules.outline_faults(self, rounded: Figure, found: [Contact], pieces: [Size]) -> List<Fault> {
  spec passes = result.is_empty()
  claim if passes {
    every piece in pieces { extremum_fault(rounded, piece) is none }
  }

  claim if passes {
    every piece in pieces { @tolerance_fault(rounded, piece) is none }
  }

  claim if passes { @overlaps.new_among(@original, found).is_empty() }

  claim if passes {
    every piece in pieces {
      @direction_fault(rounded, rounded.pieces[piece].contour) is none
    }
  }

  claim if passes {
    every pair in @neighbors {
      every piece in pieces {
        if rounded.pieces[piece].contour == pair.contour { @jump_fault(rounded, pair) is none }
      }
    }
  }

  claim if passes {
    every piece in pieces { @keeps_loops_along(rounded, piece) }
  }

  contours = contours_of(rounded, pieces)
  flips = contours.filter_map(contour => @direction_fault(rounded, contour))
  spoiled = contours.flat_map(contour => @loop_faults(rounded, contour, pieces))
  prove if spoiled.is_empty() {
    every contour in contours { @loop_faults(rounded, contour, pieces).is_empty() }
  }

  prove if spoiled.is_empty() {
    every piece in pieces { @keeps_loops_along(rounded, piece) }
  }

  turns = pieces.filter_map(piece => extremum_fault(rounded, piece))
  strays = pieces.filter_map(piece => @tolerance_fault(rounded, piece))
  fresh = @overlaps.new_among(@original, found)
  jumps = @neighbors.filter_map(pair => {
    if contours.has(pair.contour) or contours.has(pair.wall) {
      @jump_fault(rounded, pair)
    } else {
      none
    }
  })

  flips + spoiled + turns + strays + fresh.map(contact => contact_fault(contact)) + jumps
}

// Lists the faults that involve these pieces, which are in rising order. They all have one depth.
pub fn Rules.faults_in(self, rounded: Figure, pieces: [Size], depth: Depth) -> List<Fault> {
  spec met = contacts.find(rounded, pieces)
  claim if result.is_empty() { @outline_faults(rounded, met, pieces).is_empty() }
  claim if result.is_empty() and depth == :regions {
    @region_faults(rounded, Layout.of(rounded, met), pieces).is_empty()
  }

  found = contacts.find(rounded, pieces)
  faults = @outline_faults(rounded, found, pieces)
  if depth == :outlines or not faults.is_empty() { return faults }
  @region_faults(rounded, Layout.of(rounded, found), pieces)
}

pub fn Rules.faults(self, rounded: Figure) -> List<Fault> {
  require rounded.spans.size == @original.spans.size

  // A figure only passes if each contour, loop, piece and pair of neighbors has passed its rules.
  spec passes = result.is_empty()
  claim if passes {
    every piece in 0..rounded.pieces.size { extremum_fault(rounded, piece) is none }
  }

  claim if passes {
    every piece in 0..rounded.pieces.size { @tolerance_fault(rounded, piece) is none }
  }

  claim if passes {
    @overlaps.new_among(@original, contacts.find(rounded, rounded.indexes())).is_empty()
  }

  claim if passes {
    every contour in 0..rounded.spans.size { @direction_fault(rounded, contour) is none }
  }

  claim if passes {
    every pair in @neighbors { @jump_fault(rounded, pair) is none }
  }

  claim if passes {
    every piece in 0..rounded.pieces.size { @keeps_loops_along(rounded, piece) }
  }

  claim if passes {
    every piece in 0..rounded.pieces.size {
      @keeps_regions_by(
        rounded,
        Layout.of(rounded, contacts.find(rounded, rounded.indexes())),
        piece,
      )
    }
  }

  pieces = rounded.indexes()
  prove every piece in 0..rounded.pieces.size { pieces[piece] == piece }
  prove every contour, span in rounded.spans {
    pieces[span.first] == span.first and rounded.pieces[span.first].contour == contour
  }

  @faults_in(rounded, pieces, :regions)
}

// Bounds how far a glyph strays, whether or not that's within the tolerance.
pub fn Rules.deviation(self, rounded: Figure) -> Distance {
  // It covers a bound that was worked out for each piece.
  claim every piece in 0..rounded.pieces.size {
    any goal: Goal {
      round_up(@piece_deviation(rounded, piece, goal).distance) <= result
    }
  }

  claim if every piece in 0..rounded.pieces.size { @tolerance_fault(rounded, piece) is none } {
    result <= max(@tolerance, 0)
  }

  var worst: Distance = 0
  for piece in 0..rounded.pieces.size {
    var bound =
      round_up(@piece_deviation(rounded, piece, Goal { enough: in_units(worst) }).distance)

    // Both are bounds, and the one that the tolerance was checked by may be tighter by a hair.
    if bound > @tolerance {
      bound = min(bound, round_up(@rough_bound(rounded, piece).distance))
    }

    worst = max(worst, bound)
  }

  worst
}
