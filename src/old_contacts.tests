import random
import ./drawing { draw }
import ./grid

// Puts a shape with this lower edge, from left to right, over a slab whose top is at y = 0.
fn over_slab(heights: [F64]) -> Figure {
  var commands = "move -9 0; line -9 -50; line 900 -50; line 900 0; close; move 0 50"
  for i, height in heights { commands.add("; line {100 * i} {height}") }
  Figure.of(draw("{commands}; line {100 * heights.size} 50; close"))
}

fn count_new(original: Figure, rounded: Figure) -> Int {
  old_contacts = OldContacts.of(contacts.find(original, original.indexes()))
  old_contacts.new_among(original, contacts.find(rounded, rounded.indexes())).size
}

fn new_contacts(before: [F64], after: [F64]) -> Int {
  count_new(over_slab(before), over_slab(after))
}

test new_contacts {
  [5.0, 0.4, 5.0], [5.0, 1.0, 5.0]   => 0
  [5.0, 0.4, 5.0], [5.0, 0.0, 5.0]   => 1  // A clearance becomes a touch.
  [5.0, 0.4, 5.0], [5.0, -1.0, 5.0]  => 2  // A clearance becomes two crossings.
  [5.0, 0.0, 5.0], [5.0, 0.0, 5.0]   => 0
  [5.0, 0.0, 5.0], [5.0, -1.0, 5.0]  => 2  // A touch becomes two crossings.
  [5.0, -0.4, 5.0], [5.0, 0.0, 5.0]  => 0
  [5.0, -0.4, 5.0], [5.0, 1.0, 5.0]  => 0
  [5.0, -0.6, 5.0], [5.0, -1.0, 5.0] => 0
}

test "a shallow crossing may slide, even onto the next segment" {
  expect new_contacts([1.4, 0.3, -0.2, -5.0], [1.0, -1.0, -1.0, -5.0]) == 0
}

test "one crossing can't account for three" {
  expect new_contacts([1.0, 0.2, -0.2, -1.0], [1.0, -1.0, 1.0, -1.0]) == 2
}

test "crossings that vanish in one place don't excuse new ones in another" {
  expect new_contacts([9.0, -0.4, 9.0, 0.4, 9.0], [9.0, 1.0, 9.0, -1.0, 9.0]) == 2
}

test "a loop may not turn inside out" {
  original = Figure.of(draw("move 0 0; line 2 1; line 2 0; line 0 1; close"))
  rounded = Figure.of(draw("move 0 1; line 2 0; line 2 1; line 0 0; close"))
  expect count_new(original, rounded) == 1
}

// The edge crosses the slab's top on its first segment, and again on its second once it's rounded.
// In between, the original dips this far into the slab.
fn slides_past_dip(depth: F64) -> Bool {
  new_contacts([0.3, -depth, -0.3, -9.0], [1.0, 1.0, -0.01, -9.0]) == 0
}

test slides_past_dip {
  1.9 => true
  2.2 => false
}

// The edge runs just under the slab's top for this many segments, and is rounded to just over it.
fn slides_by(segments: Size, is_backward: Bool) -> Bool {
  var before = [0.3] + List.filled(segments, -0.3) + [-9.0]
  var after = [1.0] + List.filled(segments, 1.0) + [-9.0]
  if is_backward { (before, after) = (before.reversed(), after.reversed()) }
  new_contacts(before, after) == 0
}

test slides_by {
  2, false => true
  2, true  => true
  3, false => false
  3, true  => false
}

// An arch whose left foot stands on a slab, and whose right foot is this far above it.
fn arch_on_slab(clearance: F64, is_slab_first: Bool) -> Figure {
  slab = "move 0 0; line 0 -50; line 99 -50; line 99 0; close"
  arch = "move 30 50; line 40 0; line 41.5 30; line 43 {clearance}; line 50 50; close"
  Figure.of(draw(if is_slab_first { "{slab}; {arch}" } else { "{arch}; {slab}" }))
}

test "a touch may not cross a narrow arch, whichever contour comes first" {
  is_slab_first = each(true, false)
  expect count_new(arch_on_slab(0.4, is_slab_first), arch_on_slab(0.0, is_slab_first)) == 1
}

// The edge meets the slab's top at one point, and then runs just over it for this many segments.
// Rounding closes that clearance.
fn spreads_over(segments: Size, is_crossing: Bool) -> Bool {
  lead = if is_crossing { -9.0 } else { 9.0 }
  before = [lead, 0.0] + List.filled(segments, 0.4) + [9.0]
  after = [lead, 0.0] + List.filled(segments, 0.0) + [9.0]
  new_contacts(before, after) == 0
}

test "an old contact doesn't excuse closing a clearance far from it" {
  is_crossing = each(false, true)
  expect spreads_over(2, is_crossing)
  expect not spreads_over(each(3, 20), is_crossing)
}

// A random glyph showed this. The corner at (-5.1, 0.2) is just over 2 units from the other
// contour, and lies between an old crossing and the point that rounds onto an edge.
test "a touch may not slide round a corner that only just leaves the corridor" {
  before = "move -5.124359 0.17582; cubic -3.221425 -0.407194 -1.345717 -0.841544 0.296764 -0.841544; cubic 2.561861 -0.841544 4.383398 -0.015483 5.221083 2.38592; line 0.377174 10.443451; close; move -3.571716 2.141608; quad -0.677107 4.950475 3.342126 5.362149; line 7.422396 -1.883126; line -0.243825 -4.433369; cubic -3.291822 -3.703151 -2.548762 -0.413301 -3.571716 2.141608; close"
  original = Figure.of(draw(before))
  expect count_new(original, grid.nearest_figure(original)) == 1
}

// A tip stands on the slab. The corner after it is this high, and is moved down beside the tip.
fn lands_beside_touch(height: F64) -> Bool {
  slab = "move 0 0; line 0 -50; line 99 -50; line 99 0; close"
  before = "{slab}; move 30 50; line 40 0; line 41 {height}; line 50 50; close"
  after = "{slab}; move 30 50; line 40 0; line 41 0; line 50 50; close"
  count_new(Figure.of(draw(before)), Figure.of(draw(after))) == 0
}

// Even within 2 units of an old touch, the strands have to have been that close at the new place.
test lands_beside_touch {
  1.9 => true
  2.1 => false
}

// Rounding scatters the crossings at the center, and each is still the one that its edges had.
test "any number of edges may cross at one point that isn't on the grid" (seed: u32) {
  var rng = random.new(seed)
  (x, y, count) = (rng.float(), rng.float(), 3 + rng.below(6))
  lines = List.filled_by(count, i => {
    angle = (180.0 * (F64(i) + 0.5 * rng.float()) / F64(count)).to_radians()
    reach = if i % 2 == 0 { 300.0 } else { -300.0 }
    (dx, dy) = (reach * angle.cos(), reach * angle.sin())
    "{x + dx} {y + dy}; line {x - dx} {y - dy}"
  })

  original = Figure.of(draw("move {lines.join("; line ")}; close"))
  expect count_new(original, grid.nearest_figure(original)) == 0
}
