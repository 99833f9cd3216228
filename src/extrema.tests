import ./drawing { draw }
import ./model
import ./outline { unit }

fn split_drawing(commands: Str) -> Contour { split(draw(commands)[0]).contour }

test "a quadratic arch is split at its top, with level handles" {
  result = split(draw("move 0 0; quad 50 100 100 0; close")[0])
  expect [result.contour] == draw("move 0 0; quad 25 50 50 50; quad 75 50 100 0; close")
  expect result.origins == [0, 0, 1]
}

test "a cubic arch is split at its top" {
  expect [split_drawing("move 0 0; cubic 0 80 80 80 80 0; close")]
    == draw("move 0 0; cubic 0 40 20 60 40 60; cubic 60 60 80 40 80 0; close")
}

fn part_count(command: Str) -> Int {
  split(draw("move 0 0; {command}; close")[0]).origins.count(origin => origin == 0)
}

test part_count {
  "line 10 10"                    => 1
  "cubic 55 0 100 45 100 100"     => 1  // Its extrema are at its ends.
  "cubic 100 0 0 100 100 100"     => 1  // It's vertical for a moment, but doesn't turn back.
  "cubic 101 0 0 100 100 100"     => 3
  "cubic 30 90 60 -90 90 0"       => 3
  "cubic 200 100 -100 100 100 0"  => 4  // A loop.
  "cubic 300 100 -200 -90 100 10" => 5
  "quad 20 0 10 0"                => 2  // It runs past its end and comes back.
}

test "no part turns back by more than rounding error" (contour: Contour) {
  result = split(contour).contour
  for index in 0..result.segments.size {
    controls = result.controls(index)
    for axis in Axis.all {
      values = List
        .filled_by(33, i => curve.controls_between(controls, 0.0, F64(i) / 32.0))
        .map(part => part[part.size - 1].on(axis))
      var travel = 0
      for i in 1..values.size { travel += (values[i] - values[i - 1]).abs() }
      expect travel - (values[32] - values[0]).abs() <= 64
    }
  }
}

test "a segment is split exactly when it turns back" (contour: Contour) {
  origins = split(contour).origins
  for index in 0..contour.segments.size {
    expect (origins.count(origin => origin == index) > 1) == turns_back(contour.controls(index))
  }
}

// Deviation is measured from the split outline, so any error here would be missing from the report.
test "the parts follow the original curve to within 0.00001 units" (contour: Contour) {
  result = split(contour)
  var part = 0
  for index in 0..contour.segments.size {
    cuts = cuts_of(contour.controls(index))
    expect cuts[0].t == 0.0 and cuts[cuts.size - 1].t == 1.0
    for i in 1..cuts.size {
      expect result.origins[part] == index
      expect result.contour.segments[part].handles.size == contour.segments[index].handles.size
      for share in [0.0, 0.25, 0.5, 0.75, 1.0] {
        t = cuts[i - 1].t + (cuts[i].t - cuts[i - 1].t) * share
        spots = (model.spot_on(contour, index, t), model.spot_on(result.contour, part, share))
        expect model.distance(spots.0, spots.1) <= 0.00001
      }

      part += 1
    }
  }

  expect part == result.contour.segments.size
}
