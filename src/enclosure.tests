import ./curve
import ./direction
import ./drawing { draw }
import ./outline { unit }

fn encloses(commands: Str) -> Bool {
  contour = draw("move 0 0; {commands}; close")[0]
  has_area(List.filled_by(contour.segments.size, index => contour.controls(index)))
}

test encloses {
  ""                                       => false
  "line 9 3; line 3 1; line 12 4"          => false
  "line 9 0; line 9 9; line 9 0; line 4 0" => false
  "cubic 30 10 -30 -10 3 1"                => false
  "quad 3 6 6 0; cubic 4 4 2 4 0 0"        => false  // One parabola, as two kinds of curve.
  "line 9 0; line 0 9; line 0 0; line 0 9; line 9 0" => false  // A triangle, drawn both ways.
  "line 9 1; line 9 0; line 0 1"           => true
  "cubic 3 1 6 -1 9 0"                     => true
  "cubic 9 0 0 9 0 0"                      => true
  "quad 3 6 6 0; cubic 4 4 2 4.000001 0 0" => true
  "cubic 1e6 -1e6 -1e6 1e6 1e6 -999999; cubic -1e6 1e6 1e6 -1e6 -1e6 999999.999999" => true
}

type Small = Int where -3 <= it <= 3
type Sketch = List<(Small, Small)> where 2 <= it.size <= 4
type Tenths = Int where 0 <= it <= 10

// Parts between tenths have their control points on whole millionths.
test "a segment that's retraced in any parts encloses nothing" (
  sketch: Sketch,
  stops: List<Tenths>,
) {
  controls: Controls = sketch.map(((x, y)) => Point { x: x * unit, y: y * unit })
  var segments: List<Controls> = [controls], from = 1.0
  for stop in stops + [0] {
    to = F64(stop) / 10.0
    segments.push(curve.controls_between(controls, from, to))
    from = to
  }

  expect not has_area(segments)
}

test "two segments with a net area between them enclose some" (there: Sketch, back: Sketch) {
  first: Controls = there.map(((x, y)) => Point { x, y })
  var second: Controls = back.map(((x, y)) => Point { x, y })
  second[0] = first[first.size - 1]
  second[second.size - 1] = first[0]
  if direction.swept_area(first) + direction.swept_area(second) != 0 {
    expect has_area([first, second])
  }
}
