import ./drawing { draw }
import ./model
import ./outline { unit }
import ./random_glyphs { Doodle, contour_of }

fn split_drawing(commands: Str) -> Contour { split(draw(commands)[0], gap: 0).contour }

test "a quadratic arch is split at its top, with level handles" {
  result = split(draw("move 0 0; quad 50 100 100 0; close")[0], gap: 0)
  expect [result.contour] == draw("move 0 0; quad 25 50 50 50; quad 75 50 100 0; close")
  expect result.origins == [0, 0, 1]
}

test "a cubic arch is split at its top" {
  expect [split_drawing("move 0 0; cubic 0 80 80 80 80 0; close")]
    == draw("move 0 0; cubic 0 40 20 60 40 60; cubic 60 60 80 40 80 0; close")
}

fn part_count(command: Str, gap: Distance = 0) -> Int {
  split(draw("move 0 0; {command}; close")[0], gap).origins.count(origin => origin == 0)
}

test part_count {
  "line 10 10"                    => 1
  "cubic 55 0 100 45 100 100"     => 1  // Its extrema are at its ends.
  "cubic 100 0 0 100 100 100"     => 1  // It's vertical for a moment, but doesn't turn back.
  "cubic 101 0 0 100 100 100"     => 3
  "cubic 30 90 60 -90 90 0"       => 3
  "cubic 200 100 -100 100 100 0"  => 4  // A loop.
  "cubic 300 100 -200 -90 100 10" => 5
  "quad 20 0 10 0"                => 2  // It runs past its end and comes back.
}

test "a curve isn't split at an extremum that's near either end" {
  // The extremum is 4 units from the end along one axis, and 3 along the other.
  command = each("quad 6 -12 28 24", "quad -22 -36 -28 -24", "cubic 4 -8 13.333333 0 28 24")
  expect part_count(command, 4.999) == 2 and part_count(command, 5.001) == 1
}

test "an extremum that's exactly the gap away isn't near, wherever the curve stands" {
  (x, y) = each((0.0, 0.0), (0.1, 0.7), (999_000.3, -999_000.9))
  (gap, handle, end): (Distance, (F64, F64), (F64, F64)) = each(
    (5, (6.0, -12.0), (28.0, 24.0)),
    (0.5, (0.6, -1.2), (2.8, 2.4)),
    (1, (2.0, -12.0), (17.0, 132.0)),  // It's at (5/13, -12/13), which has no exact decimal.
  )
  drawn = draw("move {x} {y}; quad {x + handle.0} {y + handle.1} {x + end.0} {y + end.1}; close")[0]
  expect not has_near_extremum(drawn, gap) and has_near_extremum(drawn, gap + 0.001)
}

test "an extremum that's a millionth inside the gap is near" {
  expect part_count("quad 6 -12 27.99998 24", 5) == 1
}

test "a point that's added doesn't make another extremum near" {
  // Its two extrema are under a unit apart, and 100 units from each end.
  expect part_count("quad 150 151 1 0", 50) == 3
}

test "a contour is split differently just when it has a near extremum" (
  doodle: Doodle,
  hundredths: u8,
) {
  (contour, gap) = (contour_of(doodle), Distance.units(10 * Int(hundredths)))
  expect has_near_extremum(contour, gap) == (split(contour, gap) != split(contour, gap: 0))
}

test "no part turns back by more than rounding error" (contour: Contour) {
  result = split(contour, gap: 0).contour
  for index in 0..result.segments.size {
    controls = result.controls(index)
    for axis in Axis.all {
      values = List
        .filled_by(33, i => curve.controls_between(controls, 0.0, F64(i) / 32.0))
        .map(part => part[part.size - 1].on(axis))
      var travel = 0
      for i in 1..values.size { travel += (values[i] - values[i - 1]).abs() }
      expect travel - (values[32] - values[0]).abs() <= 64
    }
  }
}

test "a segment is split exactly when it turns back" (contour: Contour) {
  origins = split(contour, gap: 0).origins
  for index in 0..contour.segments.size {
    expect (origins.count(origin => origin == index) > 1) == turns_back(contour.controls(index))
  }
}

// Deviation is measured from the split outline, so any error here would be missing from the report.
test "the parts follow the original curve to within 0.00001 units" (contour: Contour) {
  gap: Distance = each(0, 50)
  result = split(contour, gap)
  var part = 0
  for index in 0..contour.segments.size {
    cuts = cuts_of(contour.controls(index), gap)
    expect cuts[0].t == 0.0 and cuts[cuts.size - 1].t == 1.0
    for i in 1..cuts.size {
      expect result.origins[part] == index
      expect result.contour.segments[part].handles.size == contour.segments[index].handles.size
      for share in [0.0, 0.25, 0.5, 0.75, 1.0] {
        t = cuts[i - 1].t + (cuts[i].t - cuts[i - 1].t) * share
        spots = (model.spot_on(contour, index, t), model.spot_on(result.contour, part, share))
        expect model.distance(spots.0, spots.1) <= 0.00001
      }

      part += 1
    }
  }

  expect part == result.contour.segments.size
}
