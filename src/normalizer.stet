// Normalizes one glyph: splits it at its extrema, rounds it, mends it, and checks the result.
import ./curve { Vector }
import ./direction { encloses_area, signed_area }
import ./extrema
import ./faults { Fault, Reason }
import ./figure { Figure }
import ./font_units { Distance }
import ./grid
import ./joins { Angle, Joins, Kink }
import ./outline { Contour }
import ./pinches { Pinch }
import ./rules { Rules }
import ./search
import ./smoothing { Terms }

pub data Limits {
  tolerance: Distance,
  reach: Int,           // How many units a point may move each way from its nearest grid point.
  kink: Angle? = none,  // How far a smooth join may bend. Without it, joins aren't looked at.
  allows_kinks: Bool = false,
  gap: Distance = 0,  // An extremum that's nearer than this to an end of its segment gets no point.
} where tolerance >= 0, reach >= 0

fn Limits.without_gap(self) -> Limits { Limits { ..self, gap: 0 } }

// A segment of the glyph as it was read.
pub data Origin { contour: Size, segment: Size }

// A rule that the best attempt still broke.
pub data Obstacle { reason: Reason, origin: Origin, at: Vector, other: Origin? }

// A smooth join that bends by more than the limit, in a glyph that was normalized anyway.
pub data KeptKink { origin: Origin, at: Vector, bend: Angle }

// How a normalized glyph's smooth joins came out.
pub data Bends { largest: Angle, kinks: List<KeptKink> }

pub data Normalized {
  contours: List<Contour>,
  deviation: Distance,
  bends: Bends?,      // They're only measured if there's a limit on them.
  ignores_gap: Bool,  // It has a near extremum, and had to be split there after all.
}

pub type Outcome = normalized(Normalized) | refused(List<Obstacle>)

pub fn Outcome.has_kinks(self) -> Bool {
  self is :normalized(done) and done.bends is some(bends) and not bends.kinks.is_empty()
}

fn Outcome.is_flawless(self) -> Bool { self is :normalized(_) and not @has_kinks() }

// Rules 1 and 4 of NOTES.md: the contour runs the same way round and doesn't flatten, its points
// are whole, and none of its segments has an extremum between its ends.
pub spec fn is_normal_form_of(after: Contour, before: Contour) -> Bool {
  (if signed_area(before) > 0 { signed_area(after) > 0 })
    and (if signed_area(before) < 0 { signed_area(after) < 0 })
    and (if encloses_area(before) { encloses_area(after) })
    and after.is_whole()
    and every index in 0..after.segments.size { not extrema.turns_back(after.controls(index)) }
}

pub spec fn are_normal_forms_of(after: [Contour], before: [Contour]) -> Bool {
  after.size == before.size
    and every index, contour in after { is_normal_form_of(contour, before[index]) }
}

fn is_normal(contour: Contour) -> Bool {
  claim if result {
    contour.is_whole() and every index in 0..contour.segments.size {
      not extrema.turns_back(contour.controls(index))
    }
  }

  for index, segment in contour.segments {
    if not grid.has(segment.start) or not segment.handles.all(handle => grid.has(handle)) {
      return false
    }

    if extrema.turns_back(contour.controls(index)) { return false }
  }

  true
}

// The rules that can be tested exactly, on the contours as they're read and written.
pub fn keeps_exact_rules(before: [Contour], after: [Contour]) -> Bool {
  claim if result { are_normal_forms_of(after, before) }

  if after.size != before.size { return false }
  for index, contour in after {
    if not direction.is_kept(direction.of(before[index]), direction.of(contour)) { return false }
  }

  after.all(contour => is_normal(contour))
}

fn rules_for(contours: [Contour], tolerance: Distance, gap: Distance) -> Rules {
  claim result.tolerance == tolerance and result.original.spans.size == contours.size
  claim every index, span in result.original.spans {
    figure.holds_contour(result.original.pieces, span, extrema.split(contours[index], gap).contour)
  }

  original = Figure.of(contours.map(contour => extrema.split(contour, gap).contour))
  Rules(original, contours, tolerance, gap)
}

// Grid points for a glyph, with their faults other than kinks, and the pinches that have to stay
// joined.
data Draft { rounded: Figure, faults: List<Fault>, held: List<Pinch> = [] }

spec fn Draft.is_judged_by(self, rules: Rules, reach: Int) -> Bool {
  grid.is_rounding(@rounded, rules.original, reach)
    and if @faults.is_empty() { rules.all_faults(@rounded).is_empty() }
}

// This doesn't look at joins, so it's all that's done if there's no limit on them.
fn first_draft(rules: Rules, reach: Int) -> Draft {
  require reach >= 0
  claim result.is_judged_by(rules, reach)

  var rounded = grid.nearest_figure(rules.original)
  faults = rules.all_faults(rounded)
  if faults.is_empty() { return Draft { rounded, faults } }
  held = search.repair(edit rounded, rules, faults, reach)
  left = rules.all_faults(rounded)
  Draft { rounded, faults: left, held }
}

fn kinks_of(rounded: Figure, smooth: Joins?) -> List<Kink> { smooth?.kinks(rounded) else [] }

fn smoothed(take draft: Draft, rules: Rules, smooth: Joins?, reach: Int) -> Draft {
  proved require draft.is_judged_by(rules, reach)
  claim result.is_judged_by(rules, reach)
  claim if draft.faults.is_empty() { result.faults.is_empty() }
  claim if kinks_of(draft.rounded, smooth).is_empty() { identical(result, draft) }

  found = smooth else return draft
  if found.kinks(draft.rounded).is_empty() { return draft }
  var rounded = draft.rounded
  smoothing.repair(edit rounded, Terms { rules, joins: found, reach, held: draft.held })
  faults = rules.all_faults(rounded)
  Draft { rounded, faults, held: draft.held }
}

fn joins_for(contours: [Contour], kink: Angle?, gap: Distance) -> Joins? {
  claim result?.limit == kink

  Joins.of(contours, try kink, gap)
}

// Rule 7 of NOTES.md: no smooth join bends by more than the largest, and any that's over the limit
// is listed with its place.
spec fn Bends.account_for(self, smooth: Joins, rounded: Figure, original: Figure) -> Bool {
  every piece in 0..rounded.pieces.size {
    if smooth.bend_before(rounded, piece) is some(bend) {
      bend <= @largest
        and (bend <= smooth.limit or any kink in @kinks {
          kink.bend == bend
            and original.pieces.get(piece) is some(leaving)
            and identical(kink.at, leaving.curve.a)
        })
    }
  }
}

fn Bends.of(smooth: Joins, rounded: Figure, original: Figure, origins: [Origin]) -> Bends {
  claim result.account_for(smooth, rounded, original)
  claim result.kinks.size == smooth.kinks(rounded).size

  kinks = smooth.kinks(rounded).map(kink => {
    KeptKink {
      origin: origins[kink.piece],
      at: original.pieces[kink.piece].curve.a,
      bend: kink.bend,
    }
  })

  Bends { largest: smooth.largest_bend(rounded), kinks }
}

// Splits the glyph at the extrema that aren't near, and has no other way to fall back on.
fn attempt(contours: [Contour], limits: Limits) -> Outcome {
  spec judge = rules_for(contours, limits.tolerance, limits.gap)
  spec drawn_smooth = joins_for(contours, limits.kink, limits.gap)
  spec first = first_draft(judge, limits.reach)
  spec checked = smoothed(first, judge, drawn_smooth, limits.reach).rounded

  claim if result is :normalized(done) {
    are_normal_forms_of(done.contours, contours) and done.deviation <= limits.tolerance
  }

  // What's returned and reported on is the figure that passed, judged against this glyph.
  claim if result is :normalized(done) {
    judge.all_faults(checked).is_empty()
      and grid.is_rounding(checked, judge.original, limits.reach)
      and done.contours == checked.contours()
      and done.deviation == judge.deviation(checked)
  }

  claim if result is :normalized(done) and drawn_smooth is some(found) {
    done.bends is some(bends)
      and bends.account_for(found, checked, judge.original)
      and (limits.allows_kinks or bends.kinks.is_empty())
  }

  // A first draft with no faults is only refused for a kink, and only changed to mend one.
  claim if (limits.kink is none or limits.gap > 0) and not first.faults.is_empty() {
    result is :refused(_)
  }

  claim if limits.allows_kinks and first.faults.is_empty() { result is :normalized(_) }
  claim if first.faults.is_empty() and kinks_of(first.rounded, drawn_smooth).is_empty() {
    result is :normalized(done) and done.contours == first.rounded.contours()
  }

  claim if result is :refused(obstacles) { obstacles.size > 0 }
  claim if result is :normalized(done) { not done.ignores_gap }

  rules = rules_for(contours, limits.tolerance, limits.gap)
  smooth = joins_for(contours, limits.kink, limits.gap)
  var draft = first_draft(rules, limits.reach)

  // The glyph will fall back on having no gap, so there's no use in mending these kinks.
  if limits.gap > 0 and not draft.faults.is_empty() {
    return :refused(obstacles_of(draft.faults, origins_of(contours, limits.gap)))
  }

  may_keep_kinks = limits.allows_kinks and draft.faults.is_empty()
  draft = smoothed(draft, rules, smooth, limits.reach)

  kinks = kinks_of(draft.rounded, smooth).map(kink => kink_fault(kink, rules.original))
  if not draft.faults.is_empty() or not (kinks.is_empty() or may_keep_kinks) {
    return :refused(obstacles_of(draft.faults + kinks, origins_of(contours, limits.gap)))
  }

  after = draft.rounded.contours()
  if not keeps_exact_rules(contours, after) { panic("a glyph with no faults broke a rule") }
  bends = smooth.map(
    found => Bends.of(found, draft.rounded, rules.original, origins_of(contours, limits.gap))
  )
  deviation = rules.deviation(draft.rounded)
  prove deviation <= limits.tolerance  // No piece has a tolerance fault.
  :normalized(Normalized { contours: after, deviation, bends, ignores_gap: false })
}

// A piece isn't searched for touches with itself, so the rules can't see a loop that lies within
// one. Nor could the piece keep it, since it has to come out with no extremum.
fn gap_hides_a_loop(contours: [Contour], limits: Limits) -> Bool {
  rules_for(contours, limits.tolerance, limits.gap).loop_count()
    < rules_for(contours, limits.tolerance, 0).loop_count()
}

// Marks the outcome of a glyph that's split at its near extrema after all.
fn as_fallback(take outcome: Outcome) -> Outcome {
  match take outcome {
    :normalized(done) => :normalized(Normalized { ..done, ignores_gap: true })
    :refused(obstacles) => :refused(obstacles)
  }
}

fn has_near_extremum(contours: [Contour], gap: Distance) -> Bool {
  claim if gap == 0 { not result }

  contours.any(contour => extrema.has_near_extremum(contour, gap))
}

pub fn normalize(contours: [Contour], limits: Limits) -> Outcome {
  claim if result is :normalized(done) {
    are_normal_forms_of(done.contours, contours) and done.deviation <= limits.tolerance
  }

  claim if result is :refused(obstacles) { obstacles.size > 0 }

  // It's the outcome of one attempt, so all that's claimed of those holds.
  claim if has_near_extremum(contours, limits.gap) {
    (result is :normalized(done)
        and not done.ignores_gap
        and identical(result, attempt(contours, limits)))
      or identical(result, as_fallback(attempt(contours, limits.without_gap())))
  } else {
    identical(result, attempt(contours, limits.without_gap()))
  }

  claim if gap_hides_a_loop(contours, limits) and has_near_extremum(contours, limits.gap) {
    if result is :normalized(done) { done.ignores_gap }
  }

  // Otherwise the gap isn't given up if it works.
  claim if has_near_extremum(contours, limits.gap)
      and not gap_hides_a_loop(contours, limits)
      and attempt(contours, limits).is_flawless() {
    identical(result, attempt(contours, limits))
  }

  no_gap = limits.without_gap()
  if not has_near_extremum(contours, limits.gap) { return attempt(contours, no_gap) }
  if gap_hides_a_loop(contours, limits) { return as_fallback(attempt(contours, no_gap)) }
  spaced = attempt(contours, limits)
  if spaced.is_flawless() { return spaced }

  // Kinks are only allowed in a glyph that would otherwise be refused, so a stub comes first.
  plain = attempt(contours, no_gap)
  if spaced.has_kinks() and not plain.is_flawless() { spaced } else { as_fallback(plain) }
}

// Rule 8 of NOTES.md.
pub proof fn allowing_kinks_loses_no_glyph(contours: [Contour], limits: Limits, kink: Angle) {
  require limits.kink is none
  claim if normalize(contours, limits) returns plain {
    if normalize(contours, Limits { ..limits, kink, allows_kinks: true }) returns allowed {
      plain is :refused(_) or allowed is :normalized(_)
    }
  }
}

// With or without a gap, allowing kinks only affects a glyph that would be refused.
pub proof fn allowing_kinks_changes_no_normalized_glyph(contours: [Contour], limits: Limits) {
  require not limits.allows_kinks
  claim if normalize(contours, limits) returns strict {
    if normalize(contours, Limits { ..limits, allows_kinks: true }) returns allowed {
      strict is :refused(_) or identical(allowed, strict)
    }
  }
}

// Rule 9 of NOTES.md. Unless a glyph is normalized with its gap, all that can differ from having
// none is the mark that says so.
pub proof fn a_gap_loses_no_glyph(contours: [Contour], limits: Limits, gap: Distance) {
  require limits.gap == 0
  claim if normalize(contours, limits) returns plain {
    if normalize(contours, Limits { ..limits, gap }) returns spaced {
      (plain is :refused(_) or spaced is :normalized(_))
        and (has_near_extremum(contours, gap) or identical(spaced, plain))
        and (if spaced is :refused(_) { identical(spaced, plain) })
        and if spaced is :normalized(done) and done.ignores_gap {
          identical(plain, Outcome.normalized(Normalized { ..done, ignores_gap: false }))
        }
    }
  }
}

fn kink_fault(kink: Kink, original: Figure) -> Fault {
  at = original.pieces[kink.piece].curve.a
  Fault { reason: :kinks(kink.bend), piece: kink.piece, at, pieces: [kink.piece] }
}

fn obstacles_of(faults: [Fault], origins: [Origin]) -> List<Obstacle> {
  faults.map(fault => {
    other = fault.other.map(piece => origins[piece])
    Obstacle { reason: fault.reason, origin: origins[fault.piece], at: fault.at, other }
  })
}

// Returns the origin of each piece.
fn origins_of(contours: [Contour], gap: Distance) -> List<Origin> {
  var origins = List<Origin>()
  for index, contour in contours {
    for segment in extrema.split(contour, gap).origins {
      origins.push(Origin { contour: index, segment })
    }
  }

  origins
}
