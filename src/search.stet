// Looks for nearby grid points that mend the faults of the nearest ones.
//
// It takes one fault at a time, and searches best-first over moves of the points that shape it.
// It's proved to stay within reach. Nothing else here has to be right for the rules to hold, since
// they're checked again afterward.
import ./extrema
import ./faults { Depth, Fault }
import ./figure { Figure }
import ./grid { is_rounding }
import ./moves { Freedom }
import ./outline { unit }
import ./pinches { Pinch }
import ./rules { Rules }
import ./workspace { Arrangement, DeadEnd, Workspace, are_in_reach, arrange, shifted }

// The most arrangements to try for one fault, at each Freedom.
const trials_per_fault = 400

// Parting thin regions can take several moves, none of which shows any progress. So such a fault
// gets more trials, until they've checked this many pieces in all.
const pieces_per_region = 24_000

fn trials_for(fault: Fault, piece_count: Size) -> Int {
  match fault.depth {
    :outlines => trials_per_fault
    :regions => max(trials_per_fault, pieces_per_region / piece_count)
  }
}

// How bad some faults are. `excess` is how far they're over the tolerance, which only guides.
data Score { strays: Int = 0, others: Int = 0, regions: Int = 0, excess: Int = 0 }

fn score_of(faults: [Fault], rules: Rules) -> Score {
  var score = Score {}
  for fault in faults {
    if fault.reason is :too_far(distance) {
      score.strays += 1
      score.excess += (distance - rules.tolerance).units
    } else if fault.depth == :regions {
      score.regions += fault.pieces.size
    } else {
      // Counting pieces rewards pulling a long contact apart a bit at a time.
      score.others += fault.pieces.size
    }
  }

  score
}

// One kind of fault is never traded for another, so what's left shows the designer the cause.
fn Score.improves_on(self, other: Score) -> Bool {
  @strays <= other.strays
    and @others <= other.others
    and (@strays + @others, @regions) < (other.strays + other.others, other.regions)
}

// A fault weighs as much as this excess, which is a fifth of a unit.
const excess_per_fault = 200

fn Score.weight(self) -> Int { excess_per_fault * (@strays + @others + @regions) + @excess }

data Trial { points: Arrangement, weight: Int }

// What one search sets out to improve: a fault's pieces, and how bad things are around them.
data Problem { pieces: List<Size>, score: Score }

// If the fault is that a piece strays, and it still does, returns by how much. Most trials end
// here, which spares them the slower rules. A near extremum can take several moves to round away,
// so with a gap, that also goes for a piece that turns back.
fn remaining_excess(rounded: Figure, rules: Rules, fault: Fault) -> Int? {
  if fault.reason is :turns_back and rules.gap > 0 {
    controls = rounded.pieces[fault.piece].controls()
    if not extrema.turns_back(controls) { return none }

    // A unit weighs as much as a fault. Any more would spend the trials on pieces that stray.
    return extrema.overhang(controls) * excess_per_fault / unit
  }

  if fault.reason is not :too_far(_) { return none }
  score_of([try rules.tolerance_fault(rounded, fault.piece)], rules).excess
}

// The most pieces to move for one fault. Any more would use up the trials on single points, before
// a whole edge had been moved.
const pieces_per_fault = 32

// Returns the pieces to move for a fault. If it's a long one, they're those nearest to its place.
fn focus_of(fault: Fault, original: Figure) -> List<Size> {
  if fault.pieces.size <= pieces_per_fault { return fault.pieces }
  nearest = fault.pieces.sorted_by(piece => original.pieces[piece].curve.nearest(fault.at).distance)
  copy nearest[..pieces_per_fault]
}

// Keeps the first arrangement that's an improvement, trying small displacements first. If there's
// none, it leaves the figure as it was. Nothing that parts one of the `held` pinches is kept.
fn improve(
  edit rounded: Figure,
  rules: Rules,
  fault: Fault,
  freedom: Freedom,
  reach: Int,
  held: [Pinch],
  edit dead_ends: Set<DeadEnd<Problem>>,
) {
  proved require is_rounding(rounded, rules.original, reach)
  claim is_rounding(rounded, rules.original, reach)

  space = Workspace.around(focus_of(fault, rules.original), rules.original, rounded, freedom, held)
  var pieces = space.neighborhood.affected_pieces(rounded)

  // A region is bounded by all of its fault's pieces, and not just by those that move.
  if fault.depth == :regions { pieces = Set.of(pieces + fault.pieces).keys().sorted() }
  faults = rules.faults_along(rounded, pieces, fault.depth)

  // An earlier repair may have mended this one too.
  if not faults.any(each => each.pieces.any(piece => fault.pieces.has(piece))) { return }

  to_beat = score_of(faults, rules)
  dead_end = space.dead_end(Problem { pieces: fault.pieces, score: to_beat })
  if dead_ends.has(dead_end) { return }

  prove are_in_reach(space.start, space.ideal, reach)
  trials = trials_for(fault, pieces.size)
  var seen = Set.of([space.start])
  var frontier: List<Trial> = [Trial { points: space.start, weight: to_beat.weight() }]
  while seen.size <= trials and frontier.find_min_by(trial => trial.weight) is some(best) {
    invariant is_rounding(rounded, rules.original, reach)
    invariant every trial in frontier { are_in_reach(trial.points, space.ideal, reach) }

    from = frontier.remove(best).points
    for shifts in space.in_order(space.neighborhood.moves, from) {
      points = shifted(from, shifts, space.ideal, reach) else continue
      if seen.has(points) { continue }
      arrange(edit rounded, space.neighborhood, points)
      var score = match remaining_excess(rounded, rules, fault) {
        some(excess) => Score { ..to_beat, excess }
        none => score_of(rules.faults_along(rounded, pieces, fault.depth), rules)
      }

      if score.improves_on(to_beat) {
        if held.all(pinch => pinch.is_closed(rounded)) { return }
        score = to_beat
      }

      seen.add(points)
      if seen.size > trials { break }
      frontier.push(Trial { points, weight: score.weight() })
    }
  }

  arrange(edit rounded, space.neighborhood, space.start)
  dead_ends.add(dead_end)
}

// Moves points by up to `reach` units each way from their nearest grid points, until there are no
// faults or nothing helps. The faults of regions only show once the others are mended. Returns the
// pinches that it kept joined.
pub fn repair(edit rounded: Figure, rules: Rules, found: [Fault], reach: Int) -> List<Pinch> {
  proved require is_rounding(rounded, rules.original, reach)
  claim is_rounding(rounded, rules.original, reach)

  var faults = copy found, dead_ends = Set<DeadEnd<Problem>>(), held = List<Pinch>()
  for depth in Depth.all {
    for freedom in Freedom.all {
      while faults.first()?.depth == depth {
        before = score_of(faults, rules)

        // Parting a loop's pinch can give it area, but it would turn a hole into a notch.
        held.append(
          faults.filter_map(fault => fault.pinch).filter(pinch => pinch.is_closed(rounded))
        )
        for fault in faults {
          improve(edit rounded, rules, fault, freedom, reach, held, edit dead_ends)
        }

        faults = rules.all_faults(rounded)
        if not score_of(faults, rules).improves_on(before) { break }
      }
    }
  }

  held
}
