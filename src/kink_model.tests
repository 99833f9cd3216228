// Normalizes random glyphs with a limit on kinks, and measures the joins of what comes out. It
// calls none of the program's code for joins.
import math { pi }
import ./conformance
import ./font_units { Distance }
import ./joins { Angle }
import ./normalizer { Limits, normalize }
import ./outline { Contour, Point, unit }
import ./random_glyphs { Doodle, contour_of }

fn heading(from: Point, to: Point) -> F64 {
  F64(to.y - from.y).atan2(F64(to.x - from.x)) * 180.0 / pi
}

// Returns each on-curve point, and how many degrees the outline turns there.
fn turns_of(contour: Contour) -> List<(Point, F64)> {
  List.filled_by(contour.segments.size, i => {
    at = contour.segments[i].start
    lap = contour.segments[i..] + contour.segments[..i]
    others = lap.flat_map(segment => [segment.start] + segment.handles).filter(point => point != at)
    turn = (heading(at, others[0]) - heading(others[others.size - 1], at)).abs()
    (at, min(turn, 360.0 - turn))
  })
}

fn degrees(angle: Angle) -> F64 { F64(angle.units) / 10.0 }

fn is_rounded_up(angle: Angle, exact: F64) -> Bool {
  degrees(angle) - 0.1 < exact - 1e-9 <= degrees(angle)
}

type Tenths = Int where 1 <= it <= 300
type Reach = Int where 0 <= it <= 2

// Every join of these glyphs is smooth, so every join that comes out has to be accounted for.
fn check_bends(seed: u32, tenths: Tenths, reach: Reach, gap: Distance) {
  kink = Angle.units(tenths)
  outcome = normalize(random_glyphs.pebbles(seed), Limits {
    tolerance: 1,
    reach,
    kink,
    allows_kinks: true,
    gap,
  })

  :normalized(done) = outcome else return
  bends = done.bends else panic("there's a limit")
  turns = done.contours.flat_map(contour => turns_of(contour))
  expect is_rounded_up(bends.largest, turns.map(((_, turn)) => turn).max_by(turn => turn) else 0.0)

  sharp = turns.filter(((_, turn)) => turn > degrees(kink))
  expect bends.kinks.size == sharp.size
  for i, (at, turn) in sharp {
    listed = bends.kinks[i]
    expect is_rounded_up(listed.bend, turn)
    expect (listed.at.x - F64(at.x / unit)).abs() <= F64(reach) + 0.5
    expect (listed.at.y - F64(at.y / unit)).abs() <= F64(reach) + 0.5
  }
}

test "the report gives the largest bend, and lists just the kinks" (
  seed: u32,
  tenths: Tenths,
  reach: Reach,
) {
  set_time_limit(120s)
  check_bends(seed, tenths, reach, 0)
}

test "the report gives the bends of curves that are left whole" (
  seed: u32,
  tenths: Tenths,
  reach: Reach,
) {
  set_time_limit(120s)
  check_bends(seed, tenths, reach, 2)
}

// These glyphs have no corner, so whatever is dropped, each join beside a curve is a smooth one.
test "dropping a segment hides no kink" (seed: u32, tenths: Tenths, reach: Reach) {
  set_time_limit(120s)
  kink = Angle.units(tenths)
  limits = Limits { tolerance: 1, reach, kink, allows_kinks: true }
  :normalized(done) = normalize(random_glyphs.stubby_pebbles(seed)[..1], limits) else return
  bends = done.bends else panic("there's a limit")
  segments = done.contours[0].segments
  var sharp = 0
  for i, (_, turn) in turns_of(done.contours[0]) {
    arriving = segments[(i - 1).floor_mod(segments.size)]
    if arriving.handles.is_empty() and segments[i].handles.is_empty() { continue }
    expect turn - 1e-9 <= degrees(bends.largest)
    if turn > degrees(kink) { sharp += 1 }
  }

  expect sharp <= bends.kinks.size
}

// Compares a glyph's outcomes with neither option, with a limit, and with kinks allowed.
fn check_options(drawn: [Contour], tenths: Tenths, gap: Distance = 0) {
  without = Limits { tolerance: 1, reach: 1, gap }
  strict = Limits { ..without, kink: Angle.units(tenths) }
  lenient = Limits { ..strict, allows_kinks: true }
  (plain, limited, allowed) =
    (normalize(drawn, without), normalize(drawn, strict), normalize(drawn, lenient))
  if plain is :normalized(_) and limited is :refused(_) {
    expect allowed is :normalized(done) and done.bends is some(bends) and not bends.kinks.is_empty()
  } else {
    expect allowed == limited
  }

  if limited is :normalized(done) {
    expect done.bends is some(bends) and bends.largest.units <= tenths and bends.kinks.is_empty()
  }

  conformance.check_outcome(drawn, allowed, without)
}

test "mending kinks costs no other rule" (seed: u32, tenths: Tenths) {
  set_time_limit(120s)
  check_options(random_glyphs.assorted(seed), tenths)
}

test "the kink options keep their rules with a gap" (seed: u32, tenths: Tenths) {
  set_time_limit(120s)
  check_options(random_glyphs.pebbles(seed)[..1], tenths, 2)
}

test "mending a degenerate glyph's kinks costs no other rule" (doodle: Doodle, tenths: Tenths) {
  set_time_limit(120s)
  check_options([contour_of(doodle)], tenths)
}
