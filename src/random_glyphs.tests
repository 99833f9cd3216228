// Glyphs that are hard to round, each family in its own way.
import math { tau }
import random
import ./curve { Vector }
import ./drawing { draw }
import ./outline { Contour, Point, Segment, unit }

// Returns a ring with a hole, so small and thin that the nearest grid points often spoil it. Its
// handles vary enough that some contours cross to begin with.
pub fn ring(seed: Int) -> List<Contour> {
  var rng = random.new(seed)
  corners = 3 + rng.below(3)
  (radius, wall, start) = (3.0 + 6.0 * rng.float(), 0.3 + rng.float(), tau * rng.float())
  handle_counts = List.filled_by(corners, _ => rng.below(3))
  var contours = List<Contour>()
  for (size, way) in [(radius, 1.0), (radius - wall, -1.0)] {
    var segments = List<Segment>()
    for corner in 0..corners {
      count = 1 + handle_counts[if way > 0.0 { corner } else { corners - 1 - corner }]
      points = List.filled_by(count, i => {
        angle = start + way * tau * (F64(corner) + F64(i) / F64(count)) / F64(corners)
        reach = size * (if i == 0 { 1.0 } else { 1.3 }) + 0.6 * rng.float()
        Vector { x: reach * angle.cos(), y: reach * angle.sin() }.to_point()
      })

      segments.push(Segment { start: points[0], handles: copy points[1..] })
    }

    contours.push(Contour { segments })
  }

  contours
}

fn between(edit rng: random.Rng, low: F64, high: F64) -> F64 { low + (high - low) * rng.float() }

// Returns a contour of lines and curves that goes round a center, at about this distance from it.
fn blob(edit rng: random.Rng, center: Vector, radius: F64) -> Contour {
  corners = 3 + rng.below(3)
  (start, way) = (tau * rng.float(), if rng.below(2) == 0 { 1.0 } else { -1.0 })
  segments = List.filled_by(corners, corner => {
    count = 1 + rng.below(3)
    points = List.filled_by(count, i => {
      angle = start + way * tau * (F64(corner) + F64(i) / F64(count)) / F64(corners)
      reach = radius * between(edit rng, 0.7, 1.3)
      Vector { x: center.x + reach * angle.cos(), y: center.y + reach * angle.sin() }.to_point()
    })

    Segment { start: points[0], handles: copy points[1..] }
  })

  Contour { segments }
}

// Returns two to four contours, which may overlap, nest or stand apart.
pub fn cluster(seed: Int) -> List<Contour> {
  var rng = random.new(seed)
  List.filled_by(2 + rng.below(3), _ => {
    center = Vector { x: 6.0 * rng.float(), y: 6.0 * rng.float() }
    radius = between(edit rng, 1.0, 6.0)
    blob(edit rng, center, radius)
  })
}

// A slab whose top slopes a little, so that rounding moves it by a different amount at each place.
data Slab { left: F64, right: F64, width: F64 }

fn Slab.new(edit rng: random.Rng, width: F64) -> Slab {
  Slab { left: between(edit rng, -1.5, 1.5), right: between(edit rng, -1.5, 1.5), width }
}

fn Slab.top_at(self, x: F64) -> F64 { @left + (@right - @left) * x / @width }

fn Slab.commands(self) -> Text {
  "move 0 {@left}; line 0 -30; line {@width} -30; line {@width} {@right}; close"
}

// Returns a slab, and a shape whose lower edge weaves along its top. Their crossings are shallow,
// so they slide, vanish and appear.
pub fn weave(seed: Int) -> List<Contour> {
  var rng = random.new(seed)
  count = 3 + rng.below(7)
  slab = Slab(edit rng, 12.0 * F64(count + 1))
  var commands = "move 6 30"
  for i in 1..=count {
    x = 12.0 * F64(i) + between(edit rng, -3.0, 3.0)
    swing = if rng.below(4) == 0 { 4.0 } else { 0.5 }
    commands.add("; line {x} {slab.top_at(x) + between(edit rng, -swing, swing)}")
  }

  var contours = draw("{slab.commands()}; {commands}; line {slab.width - 6.0} 30; close")
  rng.shuffle(edit contours)
  contours
}

// Returns a slab, and thin triangles so near its top that they can round to its other side.
pub fn specks(seed: Int) -> List<Contour> {
  var rng = random.new(seed)
  slab = Slab(edit rng, 40.0)
  var commands = slab.commands()
  for i in 1..=2 {
    x = 12.0 * F64(i) + 4.0 * rng.float()
    y = slab.top_at(x) + between(edit rng, -0.6, 0.6)
    (width, height) = (between(edit rng, -3.0, 3.0), between(edit rng, -0.3, 0.3))
    commands.add("; move {x} {y}; line {x + width} {y}; line {x} {y + height}; close")
  }

  var contours = draw(commands)
  rng.shuffle(edit contours)
  contours
}

// Quarter units on a small grid, where ties, cusps, repeated points and shared edges are common.
// Curves that coincide cost time by their size, so test/large.sh tries the largest of those.
pub type Quarters = Int where -6 <= it <= 6
pub type Stroke = List<(Quarters, Quarters)> where 1 <= it.size <= 3
pub type Doodle = List<Stroke> where 1 <= it.size <= 3

pub fn contour_of(doodle: Doodle) -> Contour {
  Contour {
    segments: doodle.map(stroke => {
      points = stroke.map(((x, y)) => Point { x: x * unit / 4, y: y * unit / 4 })
      Segment { start: points[0], handles: copy points[1..] }
    }),
  }
}

// Returns two thin polygons that share most of their points, so that they run together and then
// part by less than a unit. Rounding changes which of their edges are shared.
pub fn twins(seed: Int) -> List<Contour> {
  var rng = random.new(seed)
  corners = 4 + rng.below(3)
  (width, height) = (between(edit rng, 1.0, 4.0), between(edit rng, 0.1, 1.0))
  first = List.filled_by(corners, corner => {
    angle = tau * (F64(corner) + rng.float()) / F64(corners)
    Vector { x: width * angle.cos(), y: height * angle.sin() }
  })

  var second = copy first
  edit shifted = second[rng.below(corners)]
  shifted.x += between(edit rng, -0.6, 0.6)
  shifted.y += between(edit rng, -0.6, 0.6)
  if rng.below(2) == 0 { second.reverse() }
  List.filled_by(2, i => {
    points = if i == 0 { first } else { second }
    Contour { segments: points.map(point => Segment { start: point.to_point() }) }
  })
}

// Returns a thin contour whose second half is the mirror image of its first, so that their areas
// cancel exactly.
pub fn bow_tie(seed: Int) -> Contour {
  var rng = random.new(seed)
  width = if rng.below(4) == 0 { 0.4 } else { 8.0 }
  (axis, bottom, height) = (rng.below(unit), rng.float(), between(edit rng, 0.1, 1.0))
  strokes = List.filled_by(2 + rng.below(2), _ => List.filled_by(1 + rng.below(3), _ => {
    Vector { x: between(edit rng, -width, width), y: bottom + height * rng.float() }.to_point()
  }))

  mirrored = strokes.map(points => points.map(point => Point { ..point, x: axis - point.x }))
  Contour {
    segments: (strokes + mirrored).map(points => Segment {
      start: points[0],
      handles: copy points[1..],
    }),
  }
}

// Returns a lumpy contour whose joins are all smooth: curves round the corners of a polygon, with
// lines between some of them.
fn pebble(edit rng: random.Rng, corners: [Vector]) -> Contour {
  cuts = corners.map(_ => {
    share = between(edit rng, 0.2, 0.6)
    (share, if rng.below(3) == 0 { share + 0.2 } else { share })
  })

  var segments = List<Segment>()
  for i, from in corners {
    next = (i + 1) % corners.size
    (corner, to) = (corners[next], corners[(next + 1) % corners.size])
    (start, end) = (from.mix(corner, cuts[i].1), corner.mix(to, cuts[next].0))
    if cuts[i].0 < cuts[i].1 {
      segments.push(Segment { start: from.mix(corner, cuts[i].0).to_point() })
    }

    handles: List<Vector> = if rng.below(2) == 0 {
      [corner]
    } else {
      [start.mix(corner, 0.6), end.mix(corner, 0.6)]
    }

    segments.push(Segment {
      start: start.to_point(),
      handles: handles.map(each => each.to_point()),
    })
  }

  Contour { segments }
}

// Returns two small, smooth contours that run close together, and may cross.
pub fn pebbles(seed: Int) -> List<Contour> {
  var rng = random.new(seed)
  count = 3 + rng.below(3)
  corners = List.filled_by(count, i => {
    (angle, reach) =
      (tau * (F64(i) + 0.6 * rng.float()) / F64(count), between(edit rng, 10.0, 20.0))
    Vector { x: reach * angle.cos(), y: reach * angle.sin() }
  })

  shrink = between(edit rng, 0.03, 0.3)
  inner = corners.reversed().map(corner => corner.mix(Vector { x: 0.0, y: 0.0 }, shrink))
  [pebble(edit rng, corners), pebble(edit rng, inner)]
}

// Returns pebbles, a ring or a cluster.
pub fn assorted(seed: Int) -> List<Contour> {
  match seed % 3 {
    0 => pebbles(seed)
    1 => ring(seed)
    else => cluster(seed)
  }
}

// Returns a contour on whole units with no extremum between its points. Its long edges all cross at
// the origin, and its points are so few that other edges often meet there too, or coincide.
pub fn pinwheel(seed: Int) -> Contour {
  var rng = random.new(seed)
  scale = unit * [1, 3, 100, 250_000][rng.below(4)]
  var corners = List<Point>()
  for _ in 0..3 + rng.below(3) {
    (x, y) = (scale * (rng.below(9) - 4), scale * (rng.below(9) - 4))
    corners.extend([Point { x, y }, Point { x: -x, y: -y }])
  }

  corners.dedup()
  if corners.size > 1 and corners.last() == corners[0] { corners.truncate(corners.size - 1) }
  segments = List.filled_by(corners.size, i => {
    (start, end) = (corners[i], corners[(i + 1) % corners.size])
    is_curved = i % 2 == 1 and scale <= 100 * unit and rng.below(3) == 0
    Segment { start, handles: if is_curved { [Point { x: start.x, y: end.y }] } else { [] } }
  })

  Contour { segments }
}

// Returns pebbles whose lines have more points, so near their ends that rounding or the search can
// drop the stub between. They still have no corner.
pub fn stubby_pebbles(seed: Int) -> List<Contour> {
  var rng = random.new(seed)
  pebbles(seed).map(contour => Contour {
    segments: contour.all_controls().flat_map(controls => {
      var segments: List<Segment> = [
        Segment { start: controls[0], handles: copy controls[1..controls.size - 1] },
      ]
      if controls is [start, end] {
        for share in [between(edit rng, 0.02, 0.4), between(edit rng, 0.6, 0.98)] {
          segments.push(Segment { start: Vector.of(start).mix(Vector.of(end), share).to_point() })
        }
      }

      segments
    }),
  })
}

fn polygon(edit rng: random.Rng, corners: [Vector]) -> Contour {
  start = rng.below(corners.size)
  ordered = corners[start..] + corners[..start]
  Contour { segments: ordered.map(corner => Segment { start: corner.to_point() }) }
}

// Returns two or three thin triangles that fan out side by side from one point, and run either way.
pub fn slivers(seed: Int) -> List<Contour> {
  var rng = random.new(seed)
  hub = Vector { x: rng.float(), y: rng.float() }
  run = [5.0, 20.0, 200.0][rng.below(3)]
  var rise = between(edit rng, -1.0, 1.0) * if rng.below(2) == 0 { run } else { 0.3 }
  var contours = List.filled_by(2 + rng.below(2), _ => {
    rise += between(edit rng, 0.01, 0.1)
    near = Vector { x: hub.x + run, y: hub.y + rise }
    rise += between(edit rng, 0.01, 0.3)
    far = Vector { x: hub.x + 2.0 * run, y: hub.y + 2.0 * rise }
    corners: List<Vector> = if rng.below(2) == 0 { [hub, near, far] } else { [hub, far, near] }
    polygon(edit rng, corners)
  })

  rng.shuffle(edit contours)
  contours
}

// A contour, the holes that all but fill it, and whatever else is in its glyph.
pub data Frame { outer: Contour, holes: List<Contour>, others: List<Contour> }

// Returns a hairline frame on whole units, with one hole or two, which touch it at a corner.
pub fn frame(seed: Int) -> Frame {
  var rng = random.new(seed)
  (count, radius) = (4 + rng.below(2), [6.0, 30.0, 200.0][rng.below(3)])
  way = if rng.below(2) == 0 { 1.0 } else { -1.0 }
  corners = List.filled_by(count, i => {
    angle = way * tau * (F64(i) + 0.5 * rng.float()) / F64(count)
    Vector { x: (radius * angle.cos()).round(), y: (radius * angle.sin()).round() }
  })

  center = Vector { x: 0.0, y: 0.0 }
  inner = List.filled_by(count, i => {
    corners[i].mix(center, if i == 0 { 0.0 } else { between(edit rng, 0.01, 0.55) / radius })
  })

  panes: List<List<Vector>> = match rng.below(3) {
    0 => [inner]
    1 => [copy inner[..3], [inner[0]] + inner[2..]]
    else => [copy inner[..4], [inner[0]] + inner[2..]]
  }

  other: List<Vector> = match rng.below(4) {
    0 => corners
    1 => corners.map(corner => center.mix(corner, 2.0))
    2 => corners.map(corner => center.mix(corner, 0.2))
    else => corners.map(corner => Vector { ..corner, x: corner.x + radius })
  }

  Frame {
    outer: polygon(edit rng, corners),
    holes: panes.map(pane => polygon(edit rng, pane.reversed())),
    others: List.filled_by(rng.below(2), _ => {
      polygon(edit rng, if rng.below(2) == 0 { other } else { other.reversed() })
    }),
  }
}

// In a `looped` or `dented` contour, all of the loop is within this many units of the origin along
// each axis, and no other point is.
pub const loop_radius = 12

// A wall comes in from the right to a joint near the origin. Either the loop folds back along the
// wall, or the wall runs on into the loop, which then ends midway along it.
pub fn looped(edit rng: random.Rng, is_midway: Bool) -> Contour {
  (x, y, slope) =
    (rng.float(), rng.float(), if rng.below(3) == 0 { 0.0 } else { 0.6 * rng.float() - 0.3 })
  (way, side) = if is_midway {
    (-1.0, 1.0)
  } else {
    (1.0, if rng.below(2) == 0 { 1.0 } else { -1.0 })
  }

  // The loop's points fan out from the joint, so it can't cross itself or the wall.
  var fan = List<Text>(), tilt = slope
  for i in 0..2 + rng.below(3) {
    if i > 0 or not is_midway { tilt += side * (0.01 + 0.06 * rng.float()) }
    run = way * (2.0 + 6.0 * rng.float())
    fan.push("{x + run} {y + run * tilt}")
  }

  joint = "{x} {y}"
  var commands = "move {x + 20.0} {y + 20.0 * slope}; "
  if not is_midway { commands.add("line {joint}; ") }
  is_curved = rng.below(2) == 0
  commands.add(match fan {
    [a, b] if is_curved and not is_midway => "cubic {a} {b} {joint}"
    [a, b] if is_curved => "line {a}; quad {b} {joint}"
    [a, b, c] if is_curved => "line {a}; cubic {b} {c} {joint}"
    else => "line {fan.join("; line ")}; line {joint}"
  })

  body = if rng.below(2) == 0 { "line 20 -20" } else { "line -20 -20; line -20 20; line 20 20" }
  draw("{commands}; line 0 -20; {body}; close")[0]
}

// Returns a loop that folds back along its wall, and has a dent that reaches nearly to the joint.
// Rounding can close the dent, and leave a spike or a second loop. Past the dent, it may be wide.
pub fn dented(edit rng: random.Rng) -> Contour {
  (x, y, side) = (rng.float(), rng.float(), if rng.below(2) == 0 { 1.0 } else { -1.0 })
  var tilt = 0.1 * rng.float() - 0.05
  var commands = "move {x + 20.0} {y + 20.0 * tilt}; line {x} {y}"
  for run in [2.0 + 6.0 * rng.float(), 0.1 + 0.5 * rng.float(), 4.0 + 4.0 * rng.float()] {
    tilt += side * (0.01 + 0.06 * rng.float())
    commands.add("; line {x + run} {y + run * tilt}")
  }

  if rng.below(2) == 0 { commands.add("; line {x + 8.0} {y + 8.0 * side}") }
  draw("{commands}; line {x} {y}; line 0 -20; line -20 -20; line -20 20; line 20 20; close")[0]
}
