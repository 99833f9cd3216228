// A slow, plain check of NOTES.md's rules about crossings, touches and sides. It calls none of the
// program's geometry, and its limits are copied from NOTES.md and README.md.
import ./drawing { draw }
import ./model { Spot, distance, distance_to_line, distance_to_path, sample, spot_at, turn }
import ./outline { Contour }

const touching = 0.0001
const corridor = 2.0
const max_slide = 2

pub type Violation = new_crossing(Spot) | new_touch(Spot) | new_side(contour: Size, wall: Size)

data SegmentId { contour: Size, segment: Size }

// A short, straight piece of an outline. `position` is where it starts, as `spot_at` counts.
data Stick { on: SegmentId, position: F64, start: Spot, end: Spot, previous: Size, next: Size }

fn sticks_of(contours: [Contour]) -> List<Stick> {
  var sticks = List<Stick>()
  for index, contour in contours {
    first = sticks.size
    for segment in 0..contour.segments.size {
      on = SegmentId { contour: index, segment }
      steps = model.steps_to_follow(contour, segment, touching / 10.0)
      positions = List.filled_by(steps + 1, step => F64(segment) + F64(step) / F64(steps))
      spots = positions.map(position => spot_at(contour, position))
      for step in 0..steps {
        (start, end) = (spots[step], spots[step + 1])
        if start == end { continue }
        (previous, next) = (max(sticks.size - 1, 0), sticks.size + 1)
        sticks.push(Stick { on, position: positions[step], start, end, previous, next })
      }
    }

    if sticks.size > first {
      sticks[first].previous = sticks.size - 1
      sticks[sticks.size - 1].next = first
    }
  }

  sticks
}

// Returns 1 or -1 if the sticks cross, by which way. One is shifted by a hair, so nothing ties.
fn crossing_of(a: Stick, b: Stick) -> Int {
  (start, end) = (shifted(b.start), shifted(b.end))
  ends_left = turn(a.start, a.end, end) > 0.0
  if (turn(a.start, a.end, start) > 0.0) == ends_left { return 0 }
  if (turn(start, end, a.start) > 0.0) == (turn(start, end, a.end) > 0.0) { return 0 }
  if ends_left { 1 } else { -1 }
}

fn shifted(spot: Spot) -> Spot { (spot.0 + 3.14159e-9, spot.1 + 2.71828e-9) }

// Returns the places where two sticks meet, if any.
fn meeting_spots(a: Stick, b: Stick) -> List<Spot> {
  spots = [a.start, a.end].filter(spot => b.touches(spot))
    + [b.start, b.end].filter(spot => a.touches(spot))
  if not spots.is_empty() or crossing_of(a, b) == 0 { return spots }
  (before, after) = (turn(a.start, a.end, b.start), turn(a.start, a.end, b.end))
  [model.mix(b.start, b.end, before / (before - after))]
}

fn Stick.touches(self, spot: Spot) -> Bool { distance_to_line(spot, @start, @end) <= touching }

// Returns the pairs of sticks that meet, in both orders, by sweeping from left to right.
fn meeting_pairs(sticks: [Stick]) -> List<(Size, Size)> {
  lefts = sticks.map(stick => min(stick.start.0, stick.end.0))
  order = List.filled_by(sticks.size, i => i).sorted_by(i => lefts[i])
  var pairs = List<(Size, Size)>()
  for rank, i in order {
    a = sticks[i]
    right = max(a.start.0, a.end.0) + touching
    (bottom, top) = (min(a.start.1, a.end.1) - touching, max(a.start.1, a.end.1) + touching)
    for j in order[rank + 1..] {
      if lefts[j] > right { break }
      b = sticks[j]
      if min(b.start.1, b.end.1) > top or max(b.start.1, b.end.1) < bottom { continue }
      if a.on != b.on and not meeting_spots(a, b).is_empty() { pairs.append([(i, j), (j, i)]) }
    }
  }

  pairs
}

// Where two segments meet. `positions` has one of those places, on each of the two contours.
data Meeting { first: SegmentId, second: SegmentId, positions: (F64, F64), spots: List<Spot> }

// An unbroken run of meetings. `crossing` is 0 if the strands part on the sides that they came
// from.
data Contact { crossing: Int, meetings: List<Meeting> }

fn Stick.position_of(self, contour: Contour, spot: Spot) -> F64 {
  if contour.segments[@on.segment].handles.size > 0 { return @position }
  @position + min(distance(@start, spot) / distance(@start, @end), 1.0)
}

// Lists each contact twice, with its strands in both orders.
fn contacts_of(contours: [Contour]) -> List<Contact> {
  sticks = sticks_of(contours)
  var contacts = List<Contact>(), seen = Set<(Size, Size)>()
  for pair in meeting_pairs(sticks) {
    var meetings = Map<(SegmentId, SegmentId), Meeting>(), crossing = 0, is_corner = false
    var pending: List<(Size, Size)> = [pair]
    while pending.pop() is some((i, j)) {
      (a, b) = (sticks[i], sticks[j])
      if a.on == b.on { is_corner = true }
      if a.on == b.on or seen.has((i, j)) { continue }
      seen.add((i, j))
      crossing += crossing_of(a, b)
      spots = meeting_spots(a, b)
      positions = (
        a.position_of(contours[a.on.contour], spots[0]),
        b.position_of(contours[b.on.contour], spots[0]),
      )
      empty = Meeting { first: a.on, second: b.on, positions, spots: [] }
      meetings.get_or_insert((a.on, b.on), empty).spots.append(spots)
      if b.touches(a.start) { pending.push((a.previous, j)) }
      if b.touches(a.end) { pending.push((a.next, j)) }
      if a.touches(b.start) { pending.push((i, b.previous)) }
      if a.touches(b.end) { pending.push((i, b.next)) }
    }

    // Segments that follow each other meet at their corner, which isn't a contact.
    if meetings.size > if is_corner { 1 } else { 0 } {
      contacts.push(Contact {
        crossing: if is_corner { 0 } else { crossing },
        meetings: meetings.values(),
      })
    }
  }

  contacts
}

const steps_per_segment = 64

// Returns the stretch of one strand that a contact may slide along, which ends where the other
// strand is out of the corridor. It's generous by a step at each end.
fn slideway(contours: [Contour], on: SegmentId, position: F64, other: SegmentId) -> List<Spot> {
  other_path = List.filled_by((2 * max_slide + 1) * steps_per_segment + 1, step => {
    spot_at(
      contours[other.contour],
      F64(other.segment - max_slide) + F64(step) / F64(steps_per_segment),
    )
  })

  (low, high) = (F64(on.segment - max_slide), F64(on.segment + max_slide + 1))
  var path: List<Spot> = [spot_at(contours[on.contour], position)]
  for way in [-1.0, 1.0] {
    // The steps are lined up with the corners, so that they don't cut any.
    var at = (position * F64(steps_per_segment) - way / 2.0).round() / F64(steps_per_segment)
    loop {
      at = (at + way / F64(steps_per_segment)).clamp(low, high)
      spot = spot_at(contours[on.contour], at)
      path.push(spot)
      if at == low or at == high or distance_to_path(spot, other_path, corridor) > corridor + 0.01 {
        break
      }
    }

    path.reverse()
  }

  path
}

// Whether a meeting of the new outline, which strays by up to `bound`, is where an old one was.
fn Meeting.comes_from(self, earlier: Meeting, before: [Contour], bound: F64) -> Bool {
  if @first.contour != earlier.first.contour or @second.contour != earlier.second.contour {
    return false
  }

  if @spots.any(spot => earlier.spots.any(was => distance(spot, was) <= corridor)) { return true }
  first = slideway(before, earlier.first, earlier.positions.0, earlier.second)
  second = slideway(before, earlier.second, earlier.positions.1, earlier.first)
  @spots.any(spot => max(distance_to_path(spot, first), distance_to_path(spot, second)) <= bound)
}

// Gives a new crossing one of its sources for itself, moving others to theirs if it has to.
fn assign(
  crossing: Size,
  sources: [List<Int>],
  edit owners: Map<Size, Size>,
  edit tried: Set<Size>,
) -> Bool {
  for source in sources[crossing] {
    if tried.has(source) { continue }
    tried.add(source)
    if owners.get(source) is some(owner)
        and not assign(copy owner, sources, edit owners, edit tried) {
      continue
    }

    owners[source] = crossing
    return true
  }

  false
}

fn new_contacts(
  earlier: [Contact],
  later: [Contact],
  before: [Contour],
  bound: F64,
) -> List<Violation> {
  var found = List<Violation>(), owners = Map<Size, Size>()
  crossings = later.filter(contact => contact.crossing != 0)
  sources = crossings.map(contact => List.filled_by(earlier.size, i => i).filter(i => {
    earlier[i].crossing == contact.crossing
      and contact.meetings.any(meeting => meeting.is_in(earlier[i], before, bound))
  }))

  for index, contact in crossings {
    var tried = Set<Size>()
    if not assign(index, sources, edit owners, edit tried) {
      found.push(:new_crossing(contact.meetings[0].spots[0]))
    }
  }

  for meeting in later.flat_map(contact => contact.meetings) {
    if not earlier.any(contact => meeting.is_in(contact, before, bound)) {
      found.push(:new_touch(meeting.spots[0]))
    }
  }

  found
}

fn Meeting.is_in(self, earlier: Contact, before: [Contour], bound: F64) -> Bool {
  earlier.meetings.any(meeting => @comes_from(meeting, before, bound))
}

// Returns how many times the wall winds round each sample of the contour that's clear of it.
pub fn sides(contour: Contour, wall: Contour) -> Set<Int> {
  path = sample(wall)
  var found = Set<Int>()
  for spot in sample(contour) {
    turns = model.winding(path, spot)
    if not found.has(turns) and distance_to_path(spot, path) > model.sampling_error {
      found.add(turns)
    }
  }

  found
}

fn Contact.is_crossing_of(self, contour: Size, wall: Size) -> Bool {
  @crossing != 0 and @meetings[0].first.contour == contour and @meetings[0].second.contour == wall
}

// Finds each contour that was on one side of a neighbor, and is now on another.
fn new_sides(earlier: [Contact], before: [Contour], after: [Contour]) -> List<Violation> {
  var found = List<Violation>()
  for contour in 0..before.size {
    for wall in 0..before.size {
      if wall == contour or earlier.any(contact => contact.is_crossing_of(contour, wall)) {
        continue
      }

      was = sides(before[contour], before[wall])
      if not was.is_empty() and not was.has_all(sides(after[contour], after[wall])) {
        found.push(:new_side(contour, wall))
      }
    }
  }

  found
}

// Each segment has to run one way along each axis, and `after` may stray by up to `bound`.
pub fn violations(before: [Contour], after: [Contour], bound: F64) -> List<Violation> {
  earlier = contacts_of(before)
  new_contacts(earlier, contacts_of(after), before, bound) + new_sides(earlier, before, after)
}

const slab = "move -9 0; line -9 -50; line 900 -50; line 900 0; close"

// Judges a change to the lower edge of a shape that's over a slab, whose top is at y = 0.
fn verdict(before: [F64], after: [F64]) -> Str {
  [was, now] = [before, after].map(heights => {
    var commands = "{slab}; move 0 50"
    for i, height in heights { commands.add("; line {100 * i} {height}") }
    draw("{commands}; line {100 * heights.size} 50; close")
  }) else panic("two drawings")

  match violations(was, now, 1.5).first() {
    none => "kept"
    some(:new_crossing(_)) => "crosses"
    some(_) => "touches"
  }
}

test verdict {
  [9.0, 0.4, 9.0], [9.0, 1.0, 9.0]                          => "kept"
  [9.0, 0.4, 9.0], [9.0, 0.0, 9.0]                          => "touches"
  [9.0, 0.0, 9.0], [9.0, -1.0, 9.0]                         => "crosses"
  [9.0, -0.4, 9.0], [9.0, 0.0, 9.0]                         => "kept"
  [1.0, 0.2, -0.2, -1.0], [1.0, -1.0, 1.0, -1.0]            => "crosses"
  [9.0, -0.4, 9.0, 0.4, 9.0], [9.0, 1.0, 9.0, -1.0, 9.0]    => "crosses"
  [0.3, -0.3, -0.3, -9.0], [1.0, 1.0, 1.0, -9.0]            => "kept"
  [0.3, -0.3, -0.3, -0.3, -9.0], [1.0, 1.0, 1.0, 1.0, -9.0] => "crosses"
}

test "the model sees a speck change sides" {
  [inside, deeper, outside] = ["-0.5", "-1", "0.5"].map(y => {
    draw("{slab}; move 50 {y}; line 51 {y}; close")
  }) else panic("three drawings")

  expect violations(inside, deeper, 1.0) == []
  expect violations(inside, outside, 1.0) == [:new_side(1, 0)]
}
