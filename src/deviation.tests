import random
import ./drawing { draw }

// Bounds the distance from the first segment of one drawing to all of another.
fn distance(from: Str, to: Str) -> F64 {
  target = draw(to)[0]
  targets = List.filled_by(target.segments.size, i => Curve.of(target.controls(i)))
  farthest(Curve.of(draw(from)[0].controls(0)), targets, Goal {}).distance
}

test "finds a bulge between ends that agree" {
  bound = distance("move 0 0; quad 50 2 100 0; close", "move 0 0; line 100 0; close")
  expect 1.0 <= bound <= 1.0 + precision
}

test "sliding along the outline isn't straying from it" {
  expect distance("move 0 0; cubic 1 0 2 0 99 0; close", "move 0 0; line 40 0; line 100 0; close")
    <= precision
}

test "overshooting the end is" {
  bound = distance("move 0 0; line 103 4; close", "move 0 0; line 100 0; close")
  expect bound.is_near(5.0, 1e-9)
}

// This and `plain_points` share no code with the bound.
fn plain_distance(point: Vector, polyline: [Vector]) -> F64 {
  var best = F64.infinity()
  for i in 1..polyline.size {
    (a, b) = (polyline[i - 1], polyline[i])
    (dx, dy) = (b.x - a.x, b.y - a.y)
    t = (((point.x - a.x) * dx + (point.y - a.y) * dy) / (dx * dx + dy * dy)).clamp(0.0, 1.0)
    (x, y) = (a.x + t * dx - point.x, a.y + t * dy - point.y)
    best = min(best, x * x + y * y)
  }

  best.sqrt()
}

fn plain_points(curve: Curve, steps: Size) -> List<Vector> {
  List.filled_by(steps + 1, i => {
    t = F64(i) / F64(steps)
    u = 1.0 - t
    (a, b, c, d) = (u * u * u, 3.0 * u * u * t, 3.0 * u * t * t, t * t * t)
    Vector {
      x: a * curve.a.x + b * curve.b.x + c * curve.c.x + d * curve.d.x,
      y: a * curve.a.y + b * curve.b.y + c * curve.c.y + d * curve.d.y,
    }
  })
}

test "the bound is never below a sampled distance, and is close to the largest" (seed: u16) {
  var rng = random.new(seed)
  xs = List.filled_by(4, _ => rng.float() * 100.0).sorted_by(x => x)
  ys = List.filled_by(4, _ => rng.float() * 100.0).sorted_by(y => y)
  before = List.filled_by(4, i => Vector { x: xs[i], y: ys[i] })
  after = before.map(point => Vector { x: point.x.round(), y: point.y.round() })
  curve = Curve { a: after[0], b: after[1], c: after[2], d: after[3] }
  target = Curve { a: before[0], b: before[1], c: before[2], d: before[3] }

  polyline = plain_points(target, 1000)
  var sampled = 0.0
  for point in plain_points(curve, 100) { sampled = max(sampled, plain_distance(point, polyline)) }
  expect sampled - 0.0001 <= farthest(curve, [target], Goal {}).distance <= sampled + 0.005
}
