// Normalizes random polygons, and measures the areas that they cover, in level strips. It calls
// none of the program's geometry.
import ./drawing { draw }
import ./model { Spot, turn }
import ./normalizer { Limits, normalize }
import ./outline { Contour, Segment, unit }
import ./random_glyphs

// A trapezoid that no edge passes through, and how many times each contour winds round it.
data Patch { area: F64, windings: List<Int> }

data Side { contour: Size, start: Spot, end: Spot }

fn sides_of(polygons: [Contour]) -> List<Side> {
  var sides = List<Side>()
  for contour, polygon in polygons {
    for controls in polygon.all_controls() {
      [start, end] = controls.map(point => (F64(point.x) / F64(unit), F64(point.y) / F64(unit)))
        else panic("a polygon has no curves")
      sides.push(Side { contour, start, end })
    }
  }

  sides
}

fn Side.x_at(self, y: F64) -> F64 {
  model.mix(@start, @end, (y - @start.1) / (@end.1 - @start.1)).0
}

fn patches_of(polygons: [Contour]) -> List<Patch> {
  sides = sides_of(polygons)
  var levels = sides.map(side => side.start.1)
  for a in sides {
    for b in sides {
      (before, after) = (turn(a.start, a.end, b.start), turn(a.start, a.end, b.end))
      if before * after < 0.0 {
        levels.push(model.mix(b.start, b.end, before / (before - after)).1)
      }
    }
  }

  levels.sort_by(y => y)
  levels.dedup()
  var patches = List<Patch>()
  for i in 1..levels.size {
    y = (levels[i - 1] + levels[i]) / 2.0
    met = sides
      .filter(side => (side.start.1 > y) != (side.end.1 > y))
      .sorted_by(side => side.x_at(y))
    var windings = List.filled(polygons.size, 0)
    for k in 1..met.size {
      left = met[k - 1]
      windings[left.contour] += if left.start.1 > y { 1 } else { -1 }
      area = (met[k].x_at(y) - left.x_at(y)) * (levels[i] - levels[i - 1])
      patches.push(Patch { area, windings: copy windings })
    }
  }

  patches
}

// Adds up the area whose windings pass the test. It's off by far less than `no_area`.
fn area_where(polygons: [Contour], passes: fn([Int]) -> Bool) -> F64 {
  patches_of(polygons).sum(patch => if passes(patch.windings) { patch.area } else { 0.0 })
}

const no_area = 1e-7

fn shared_area(first: Contour, second: Contour) -> F64 {
  area_where([first, second], windings => not windings.has(0))
}

fn area_in_square(commands: Str) -> F64 {
  drawn = draw("move 0 0; line 8 0; line 8 8; line 0 8; close; {commands}; close")
  shared_area(drawn[0], drawn[1])
}

test "the model measures the area that two polygons share" {
  expect area_in_square("move 8 0; line 9 0; line 8 8") == 0.0
  expect area_in_square("move 0 0; line 0 8; line 8 8") == 32.0
  expect area_in_square("move 4 4; line 12 4; line 4 12") == 16.0
}

// Returns whether the glyph was normalized.
fn check_slivers(seed: Int, reach: Int) -> Bool {
  :normalized(done) =
    normalize(random_glyphs.slivers(seed), Limits { tolerance: 1, reach }) else return false
  for i, contour in done.contours {
    for other in done.contours[..i] { expect shared_area(contour, other) < no_area }
  }

  true
}

test "contours that lay side by side don't come out overlapping" (seed: u32, is_searched: Bool) {
  set_time_limit(120s)
  for i in 0..2 {
    _ = check_slivers(Int(seed) + i, if is_searched { 2 } else { 0 })
  }
}

// Some that lie level have no room for each other within the tolerance.
test "the search saves most slivers" {
  set_time_limit(120s)
  expect List.filled_by(30, seed => check_slivers(seed, 2)).count(is_saved => is_saved) >= 25
}

// Returns a sliver's corners counterclockwise, from the point that it fans out from.
fn from_hub(sliver: Contour) -> List<Segment> {
  [hub, near, far] = sliver.segments.sorted_by(segment => segment.start.x) else panic("a triangle")
  corners: List<Segment> = [hub, near, far]
  if model.sampled_area(Contour { segments: corners }) > 0.0 { corners } else { [hub, far, near] }
}

test "loops that lay side by side don't come out overlapping" (seed: u32, is_searched: Bool) {
  set_time_limit(120s)
  for i in 0..2 {
    joined = Contour { segments: random_glyphs.slivers(Int(seed) + i)[..2].flat_map(from_hub) }
    limits = Limits { tolerance: 1, reach: if is_searched { 2 } else { 0 } }
    :normalized(done) = normalize([joined], limits) else continue
    expect area_where(done.contours, windings => windings[0] > 1) < no_area
  }
}

// Returns whether the glyph was normalized.
fn check_frame(seed: Int, reach: Int) -> Bool {
  frame = random_glyphs.frame(seed)
  drawn = frame.others + frame.holes + [frame.outer]
  :normalized(done) = normalize(drawn, Limits { tolerance: 1, reach }) else return false
  ink = area_where(done.contours[frame.others.size..], windings => {
    windings.last() != 0 and windings[..frame.holes.size].all(turns => turns == 0)
  })

  expect ink > no_area
  true
}

test "a contour's holes don't come to fill it" (seed: u32, is_searched: Bool) {
  set_time_limit(120s)
  for i in 0..3 {
    _ = check_frame(Int(seed) + i, if is_searched { 2 } else { 0 })
  }
}

test "the search saves nearly all frames" {
  set_time_limit(120s)
  expect List.filled_by(40, seed => check_frame(seed, 2)).count(is_saved => is_saved) >= 36
}
