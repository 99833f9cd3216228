// Follows each piece with a chain of short edges, which are only worked out where they're needed.
import ./chord { Chord }
import ./curve { Curve }
import ./figure { Figure }
import ./outline { Point }

// A chain is never farther than this from its curve, apart from rounding to millionths.
const flatness = 0.00002

// Edges that are this close count as meeting. It's well over twice `flatness`, so wherever two
// curves meet, their chains do too.
pub const contact_distance = 0.0001

// The edges of one piece's chain from `from` up to `to`, with the chord between their ends.
pub data Stretch { curve: Curve, steps: Size, from: Size, to: Size, chord: Chord }

fn vertex(curve: Curve, step: Size, steps: Size) -> Point {
  curve.at(F64(step) / F64(steps)).to_point()
}

fn Stretch.new(curve: Curve, steps: Size, from: Size, to: Size) -> Stretch {
  chord = Chord { start: vertex(curve, from, steps), end: vertex(curve, to, steps) }
  Stretch { curve, steps, from, to, chord }
}

fn step_count(curve: Curve) -> Size {
  if curve.is_straight(flatness) { return 1 }

  // A part that covers 1 / n of the parameters sags by at most 1 / n² of what the whole curve does.
  max((curve.sag() / flatness).sqrt().ceil().to_int(0, 1 << 32) else panic("a curve is finite"), 1)
}

pub fn Stretch.whole(curve: Curve) -> Stretch {
  steps = step_count(curve)
  Stretch(curve, steps, 0, steps)
}

pub fn Stretch.is_one_edge(self) -> Bool { @to - @from == 1 }

// No edge of the stretch is farther than this from its chord.
pub fn Stretch.sag(self) -> F64 {
  if @is_one_edge() { 0.0 } else { flatness * F64(@to - @from) * F64(@to - @from) }
}

pub fn Stretch.halves(self) -> [Stretch; 2] {
  middle = (@from + @to) / 2
  point = vertex(@curve, middle, @steps)
  [
    Stretch { ..self, to: middle, chord: Chord { ..@chord, end: point } },
    Stretch { ..self, from: middle, chord: Chord { ..@chord, start: point } },
  ]
}

// One edge of a piece's chain.
pub data Edge { piece: Size, step: Size }

pub fn Edge.chord(self, figure: Figure) -> Chord {
  curve = figure.pieces[@piece].curve
  Stretch(curve, step_count(curve), @step, @step + 1).chord
}

// Returns the next edge round the contour if `way` is 1, and the one before if it's -1.
pub fn Edge.neighbor(self, figure: Figure, way: Int) -> Edge {
  step = @step + way
  if 0 <= step < step_count(figure.pieces[@piece].curve) { return Edge { piece: @piece, step } }
  var piece = figure.along(@piece, way)
  while figure.pieces[piece].is_point { piece = figure.along(piece, way) }
  Edge { piece, step: if way > 0 { 0 } else { step_count(figure.pieces[piece].curve) - 1 } }
}
