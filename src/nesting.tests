import ./drawing { draw }

// The top of the arch is at y = 50.
fn speck_by_arch(bottom: F64) -> Figure {
  speck = "move 50 {bottom}; line 51 {bottom + 1.0}; line 49 {bottom + 1.0}; close"
  Figure.of(draw("move 0 0; quad 50 100 100 0; close; {speck}"))
}

fn jumps(before: F64, after: F64) -> Bool {
  (original, rounded) = (speck_by_arch(before), speck_by_arch(after))
  neighbors(original, 4.0).any(pair => pair.has_jumped(original, rounded))
}

test jumps {
  48.5, 48.0  => false
  48.5, 51.0  => true
  50.0, 48.0  => true  // It touched the arch from outside.
  50.0, 51.0  => false
  48.5, 49.25 => false  // That's a crossing.
}
