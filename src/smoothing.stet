// Looks for nearby grid points that mend kinks, once the search has dealt with the other faults.
//
// Straightening one join often bends the next, or takes a curve out of tolerance. So each trial is
// followed by moves of just the points that are to blame for its flaw, and a repair can ripple
// along the contour.
import ./faults { Depth, Fault }
import ./figure { Figure, PointId }
import ./grid { is_rounding }
import ./joins { Join, Joins, Kink }
import ./moves { Freedom, Neighborhood }
import ./outline { unit }
import ./pinches { Pinch }
import ./rules { Rules }
import ./workspace {
  Arrangement, DeadEnd, Workspace, added_displacement, are_in_reach, arrange, shifted,
}

// When to give up on one kink, at each Freedom.
const trials_per_kink = 3000

// A long level edge moves as one, which makes each trial slow and large. So the search also gives
// up once its trials hold this many points.
const points_per_kink = 1_000_000

// How many pieces a repair may move on each side of its join.
const ripple = 3

// What a repair has to keep to. It may not part any of the `held` pinches.
pub data Terms { rules: read Rules, joins: read Joins, reach: Int, held: [Pinch] }

// How much of the glyph is checked for faults before a repair is kept.
table Scope | depth: Depth {
  nearby    | :outlines
  whole     | :regions
}

// The surroundings of a repair, and what was already wrong there that it needn't mend.
data Site {
  pieces: List<Size>,   // Those that it can make kink or stray.
  checked: List<Size>,  // Those in its Scope.
  depth: Depth,
  kinks: List<Kink>,
  faults: List<Fault>,
}

fn Site.of(rounded: Figure, terms: Terms, join: Join, moving: Neighborhood, scope: Scope) -> Site {
  pieces = joins.with_next_joins(rounded, moving.affected_pieces(rounded))
  checked = if scope == :whole { rounded.indexes() } else { pieces }
  kinks = terms.joins.kinks_in(rounded, pieces).filter(kink => kink.piece != join.leaving)
  faults = terms.rules.faults_along(rounded, checked, scope.depth)
  Site { pieces, checked, depth: scope.depth, kinks, faults }
}

// Why an arrangement won't do. Its weight guides the search, as if it were that much displacement.
data Flaw { culprits: List<PointId>, weight: Int }

// A fault weighs as much as moving a point by two units.
const fault_weight = 4 * unit

// Far beyond the limit, a kink's size says little about how near it is to being mended.
fn weight_of(kink: Kink, terms: Terms) -> Int {
  fault_weight + fault_weight * min(kink.bend - terms.joins.limit, 10).units / 50
}

fn flaw_of(faults: [Fault], rounded: Figure) -> Flaw? {
  fault = try faults.first()
  Flaw {
    culprits: moves.points_of(rounded, fault.pieces).keys(),
    weight: fault_weight * faults.size,
  }
}

// Returns none if the repair is done. The slowest checks come last, and few trials reach them.
fn Site.flaw(self, rounded: Figure, terms: Terms) -> Flaw? {
  kinks = terms.joins.kinks_in(rounded, @pieces).filter(kink => {
    not @kinks.any(known => known.piece == kink.piece and known.bend >= kink.bend)
  })

  weight = kinks.sum(kink => weight_of(kink, terms))
  strays = @pieces.filter_map(piece => terms.rules.tolerance_fault(rounded, piece))
  if flaw_of(@new_among(strays), rounded) is some(flaw) {
    return Flaw { ..flaw, weight: flaw.weight + weight }
  }

  if kinks.first() is some(kink) {
    join = Join.before(rounded, kink.piece) else panic("a kink is at a join")
    return Flaw { culprits: join.points(rounded), weight }
  }

  if not terms.held.all(pinch => pinch.is_closed(rounded)) {
    return Flaw { culprits: [], weight: fault_weight }
  }

  flaw_of(@new_among(terms.rules.faults_along(rounded, @checked, @depth)), rounded)
}

fn Site.new_among(self, faults: [Fault]) -> List<Fault> {
  faults.filter(fault => not @faults.has(fault))
}

data Trial { points: Arrangement, displacement: Int, flaw: Flaw }

// Keeps the first arrangement that mends the join and makes nothing else worse. If there's none, it
// leaves the figure as it was.
fn mend(
  edit rounded: Figure,
  terms: Terms,
  join: Join,
  freedom: Freedom,
  scope: Scope,
  edit dead_ends: Set<DeadEnd<Join>>,
) {
  proved require is_rounding(rounded, terms.rules.original, terms.reach)
  claim is_rounding(rounded, terms.rules.original, terms.reach)

  original = terms.rules.original
  space = Workspace.around(pieces_around(join, rounded), original, rounded, freedom, terms.held)
  dead_end = space.dead_end(join)
  if dead_ends.has(dead_end) { return }

  site = Site.of(rounded, terms, join, space.neighborhood, scope)
  first_flaw = site.flaw(rounded, terms) else return
  prove are_in_reach(space.start, space.ideal, terms.reach)
  var seen = Set.of([space.start])
  var frontier: List<Trial> = [Trial { points: space.start, displacement: 0, flaw: first_flaw }]
  while seen.size <= trials_per_kink
      and seen.size * space.start.size <= points_per_kink
      and frontier.find_min_by(trial => trial.displacement + trial.flaw.weight) is some(best) {
    invariant is_rounding(rounded, original, terms.reach)
    invariant every trial in frontier { are_in_reach(trial.points, space.ideal, terms.reach) }

    from = frontier.remove(best)
    useful = space.neighborhood.moves_of(from.flaw.culprits)
    for shifts in space.in_order(useful, from.points) {
      points = shifted(from.points, shifts, space.ideal, terms.reach) else continue
      if seen.has(points) { continue }
      arrange(edit rounded, space.neighborhood, points)
      flaw = site.flaw(rounded, terms) else return
      displacement = from.displacement + added_displacement(from.points, shifts, space.ideal)
      seen.add(points)
      frontier.push(Trial { points, displacement, flaw })
    }
  }

  arrange(edit rounded, space.neighborhood, space.start)
  dead_ends.add(dead_end)
}

fn pieces_around(join: Join, figure: Figure) -> List<Size> {
  var pieces = join.pieces(figure)
  for offset in 0..ripple {
    pieces.extend([figure.along(join.arriving, -offset), figure.along(join.leaving, offset)])
  }

  pieces
}

fn mend_all(edit rounded: Figure, terms: Terms, scope: Scope) {
  proved require is_rounding(rounded, terms.rules.original, terms.reach)
  claim is_rounding(rounded, terms.rules.original, terms.reach)

  var kinks = terms.joins.kinks(rounded), dead_ends = Set<DeadEnd<Join>>()
  for freedom in Freedom.all {
    while not kinks.is_empty() {
      before = kinks.size
      for kink in kinks {
        // An earlier repair may have dropped this piece.
        join = Join.before(rounded, kink.piece) else continue
        mend(edit rounded, terms, join, freedom, scope, edit dead_ends)
      }

      kinks = terms.joins.kinks(rounded)
      if kinks.size >= before { break }
    }
  }
}

// Mends kinks, and adds no other fault.
fn mend_safely(edit rounded: Figure, terms: Terms) {
  proved require is_rounding(rounded, terms.rules.original, terms.reach)
  claim is_rounding(rounded, terms.rules.original, terms.reach)

  // It never costs another rule.
  claim if terms.rules.all_faults(old rounded).is_empty() {
    terms.rules.all_faults(rounded).is_empty()
  }

  // Nearby checks can miss a fault, as when a new crossing passes for an old one that's still there
  // farther along. That's rare, and then it's all done again the slow way.
  before = terms.rules.all_faults(rounded).size
  for scope in Scope.all {
    var attempt = rounded
    mend_all(edit attempt, terms, scope)
    if terms.rules.all_faults(attempt).size <= before {
      rounded = attempt
      return
    }
  }
}

// Mends as many kinks as it can, in one search or two.
//
// Dropping a short line can merge a smooth join with a straight one. The first search passes over
// such joins, since just counting them would steer it to other points. If none of them ends up with
// a kink, its outline stands. So they only affect a glyph in which one would otherwise kink.
//
// If one does, a second search starts over and counts them all. That guarantees that dropping a
// line never passes for a repair: each kink that's left is one that the search counted.
pub fn repair(edit rounded: Figure, terms: Terms) {
  proved require is_rounding(rounded, terms.rules.original, terms.reach)
  claim is_rounding(rounded, terms.rules.original, terms.reach)
  claim if terms.rules.all_faults(old rounded).is_empty() {
    terms.rules.all_faults(rounded).is_empty()
  }

  fewer = terms.joins.without_straight_merges()
  var attempt = rounded
  mend_safely(edit attempt, Terms { ..terms, joins: fewer })
  if terms.joins.kinks(attempt) == fewer.kinks(attempt) {
    rounded = attempt
  } else {
    mend_safely(edit rounded, terms)
  }
}
