// Normalizes one glyph: splits it at its extrema, rounds it, mends it, and checks the result.
import ./curve { Vector }
import ./direction { encloses_area, signed_area }
import ./extrema
import ./figure { Figure }
import ./grid
import ./joins { Angle, Joins, Kink }
import ./outline { Contour }
import ./pinches { Pinch }
import ./rules { Distance, Fault, Reason, Rules }
import ./search
import ./smoothing { Terms }

pub data Limits {
  tolerance: Distance,
  reach: Int,           // How many units a point may move each way from its nearest grid point.
  kink: Angle? = none,  // How far a smooth join may bend. Without it, joins aren't looked at.
  allows_kinks: Bool = false,
} where tolerance >= 0, reach >= 0

// A segment of the glyph as it was read.
pub data Origin { contour: Size, segment: Size }

// A rule that the best attempt still broke.
pub data Obstacle { reason: Reason, origin: Origin, at: Vector, other: Origin? }

// A smooth join that bends by more than the limit, in a glyph that was normalized anyway.
pub data KeptKink { origin: Origin, at: Vector, bend: Angle }

// How a normalized glyph's smooth joins came out.
pub data Bends { largest: Angle, kinks: List<KeptKink> }

// There are only `bends` if there's a limit on them.
pub type Outcome =
  | normalized(contours: List<Contour>, deviation: Distance, bends: Bends?)
  | refused(List<Obstacle>)

// Rules 1, 4 and 7 of NOTES.md: the contour runs the same way round and doesn't flatten, its points
// are whole, and none of its segments has an extremum between its ends.
pub spec fn is_normal_form_of(after: Contour, before: Contour) -> Bool {
  (if signed_area(before) > 0 { signed_area(after) > 0 })
    and (if signed_area(before) < 0 { signed_area(after) < 0 })
    and (if encloses_area(before) { encloses_area(after) })
    and after.is_whole()
    and every index in 0..after.segments.size { not extrema.turns_back(after.controls(index)) }
}

pub spec fn are_normal_forms_of(after: [Contour], before: [Contour]) -> Bool {
  after.size == before.size
    and every index, contour in after { is_normal_form_of(contour, before[index]) }
}

fn is_normal(contour: Contour) -> Bool {
  claim if result {
    contour.is_whole() and every index in 0..contour.segments.size {
      not extrema.turns_back(contour.controls(index))
    }
  }

  for index, segment in contour.segments {
    if not grid.has(segment.start) or not segment.handles.all(handle => grid.has(handle)) {
      return false
    }

    if extrema.turns_back(contour.controls(index)) { return false }
  }

  true
}

// The rules that can be tested exactly, on the contours as they're read and written.
pub fn keeps_exact_rules(before: [Contour], after: [Contour]) -> Bool {
  claim if result { are_normal_forms_of(after, before) }

  if after.size != before.size { return false }
  for index, contour in after {
    if not direction.is_kept(direction.of(before[index]), direction.of(contour)) { return false }
  }

  after.all(contour => is_normal(contour))
}

fn rules_for(contours: [Contour], tolerance: Distance) -> Rules {
  claim result.tolerance == tolerance and result.original.spans.size == contours.size
  claim every index, span in result.original.spans {
    figure.holds_contour(result.original.pieces, span, extrema.split(contours[index]).contour)
  }

  original = Figure.of(contours.map(contour => extrema.split(contour).contour))
  Rules(original, contours, tolerance)
}

pub fn normalize(contours: [Contour], limits: Limits) -> Outcome {
  claim if result is :normalized(after, deviation, _) {
    are_normal_forms_of(after, contours) and deviation <= limits.tolerance
  }

  // What's returned and reported on is the figure that passed, judged against this glyph.
  claim if result is :normalized(after, deviation, _) {
    last Rules.faults(judge, checked) returned []
      and identical(judge, rules_for(contours, limits.tolerance))
      and grid.is_rounding(checked, judge.original, limits.reach)
      and after == checked.contours()
      and deviation == judge.deviation(checked)
  }

  claim if result is :refused(obstacles) { obstacles.size > 0 }

  rules = rules_for(contours, limits.tolerance)
  var rounded = grid.nearest_figure(rules.original)
  var faults = rules.faults(rounded), held = List<Pinch>()
  if not faults.is_empty() {
    held = search.repair(edit rounded, rules, faults, limits.reach)
    faults = rules.faults(rounded)
  }

  // Up to here, nothing depends on joins. So this is just what's normalized without a limit on
  // them.
  may_keep_kinks = limits.allows_kinks and faults.is_empty()
  smooth = limits.kink.map(limit => Joins.of(contours, limit))
  if smooth is some(found) and not found.kinks(rounded).is_empty() {
    smoothing.repair(edit rounded, Terms { rules, joins: found, reach: limits.reach, held })
    faults = rules.faults(rounded)
  }

  kinks = smooth?.kinks(rounded) else []
  if not faults.is_empty() or not (kinks.is_empty() or may_keep_kinks) {
    return :refused(
      obstacles_of(faults + kinks.map(kink => kink_fault(kink, rules.original)), contours)
    )
  }

  after = rounded.contours()
  if not keeps_exact_rules(contours, after) { panic("a glyph with no faults broke a rule") }
  bends = smooth.map(found => Bends {
    largest: found.largest_bend(rounded),
    kinks: kept_kinks(kinks, rules.original, contours),
  })

  :normalized(after, rules.deviation(rounded), bends)
}

fn kept_kinks(kinks: [Kink], original: Figure, contours: [Contour]) -> List<KeptKink> {
  origins = origins_of(contours)
  kinks.map(kink => {
    KeptKink {
      origin: origins[kink.piece],
      at: original.pieces[kink.piece].curve.a,
      bend: kink.bend,
    }
  })
}

fn kink_fault(kink: Kink, original: Figure) -> Fault {
  at = original.pieces[kink.piece].curve.a
  Fault { reason: :kinks(kink.bend), piece: kink.piece, at, pieces: [kink.piece] }
}

fn obstacles_of(faults: [Fault], contours: [Contour]) -> List<Obstacle> {
  origins = origins_of(contours)
  faults.map(fault => {
    other = fault.other.map(piece => origins[piece])
    Obstacle { reason: fault.reason, origin: origins[fault.piece], at: fault.at, other }
  })
}

// Returns the origin of each piece.
fn origins_of(contours: [Contour]) -> List<Origin> {
  var origins = List<Origin>()
  for index, contour in contours {
    for segment in extrema.split(contour).origins {
      origins.push(Origin { contour: index, segment })
    }
  }

  origins
}
