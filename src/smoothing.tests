import ./drawing { draw, split_figure }
import ./font_units { Distance }
import ./joins { Angle }
import ./normalizer { Limits, contours_of, normalize }
import ./outline { Contour }
import ./random_glyphs

fn smoothed(commands: Str, kink: Angle, tolerance: Distance = 1, reach: Int = 2) -> List<Contour> {
  contours_of(normalize(draw(commands), Limits { tolerance, reach, kink }))
}

test "a handle moves to mend a kink" {
  expect smoothed("move 0 0; line 38 17; quad 45.6 20.4 49 42; line 0 42; close", 2, 0.4, 1)
    == draw("move 0 0; line 38 17; quad 45 20 49 42; line 0 42; close")
}

test "a repair that hides no kink isn't changed by the joins that it passed on the way" {
  drawing = "move 9.035391 12.309640; line -3.070279 8.658232; line -3.873462 8.415969; quad -13.555102 5.495716 -12.187738 -0.714939; line -10.364584 -8.995812; quad -8.997220 -15.206467 -0.682944 -6.075559; line 9.163393 4.737890; line 10.402756 6.098985; quad 18.717032 15.229892 9.035391 12.309640; close"
  mended = "move 8 12; line -3 9; quad -13 6 -13 2; quad -13 1 -12 -2; line -10 -8; quad -9 -11 -8 -11; quad -5 -11 1 -4; line 9 5; line 10 6; quad 14 10 14 12; quad 14 13 13 13; quad 12 13 8 12; close"
  expect smoothed(drawing, 2) == draw(mended)
}

test "a level handle only tilts if nothing else works" {
  drawing = "move 0 0; line 27.9 18.2; quad 39.1 25.5 76 25.5; line 76 0; close"
  expect smoothed(drawing, 1) == draw("move 0 0; line 28 18; quad 39 25 76 25; line 76 0; close")
  expect smoothed(drawing, 1, 0.5)
    == draw("move 0 0; line 28 18; quad 39 25 76 26; line 76 0; close")
}

test "a loop that the search mended stays joined" {
  (x, y) = (F64(each(11..30)) / 10.0, F64(each(2..5)))
  drawing = "move -20 0; line 50 0; line 30 0.3; line 0 0; line {x} {y}; quad {4.0 * x} {4.0 * y} 20 30; line 100 30; line 100 -30; line -20 -30; close"
  if normalize(draw(drawing), Limits { tolerance: 1, reach: 2, kink: 2 }) is :normalized(done)
      and done.contours is [after] {
    [left, right, _, pinch, ..] = after.segments else panic("it has a wall and a loop")
    expect left.start.y == pinch.start.y and right.start.y == pinch.start.y
  }
}

test "a repair that causes a fault elsewhere is done again" {
  drawn = each(random_glyphs.pebbles(3287), random_glyphs.cluster(1345))
  judge = Rules(split_figure(drawn), drawn, tolerance: 2.5, gap: 0)
  smooth = Joins.of(drawn, limit: 5, gap: 0)
  terms = Terms { rules: judge, joins: smooth, reach: 3, held: [] }
  nearest = grid.nearest_figure(judge.original)

  var hasty = copy nearest, careful = copy nearest
  mend_all(edit hasty, terms, :nearby)
  repair(edit careful, terms)
  expect judge.all_faults(hasty).any(fault => fault.reason == :crosses)
  expect judge.all_faults(careful) == [] and smooth.kinks(careful).size < smooth.kinks(nearest).size
}

// These are far harder than a font's glyphs, since many of their pieces are a unit or two long.
test "most tiny, smooth glyphs are saved, though the nearest points kink them" {
  set_time_limit(120s)
  glyphs = List.filled_by(40, seed => random_glyphs.pebbles(seed))
  refused = [0, 2].map(reach => glyphs.count(drawn => {
    normalize(drawn, Limits { tolerance: 1, reach, kink: 5 }) is :refused(_)
  }))

  expect refused[0] == 40 and 3 * refused[1] <= 40
}
