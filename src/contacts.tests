import ./drawing { draw, split_figure }
import ./outline { Contour, Point, Segment }
import ./random_glyphs

const square = "move 0 0; line 10 0; line 10 10; line 0 10; close"
const arch = "move 0 0; quad 50 100 100 0; close"

// Returns the numbers of crossings and of touches.
fn census(commands: Str) -> (Int, Int) { census_of(draw(commands)) }

fn census_of(contours: [Contour]) -> (Int, Int) {
  figure = split_figure(contours)
  found = find(figure, figure.indexes())
  (found.count(contact => contact.crossing != 0), found.count(contact => contact.crossing == 0))
}

test "a simple contour has no contacts, even with a cusp or a repeated point" {
  expect census(
    each(
      square,
      arch,
      "move 0 0; quad 50 0 100 50; line 100 -50; quad 50 0 0 0; close",
      "move 0 0; line 9 0; line 9 0; cubic 9 0 0 9 0 9; close",
      "move 3 3; close",
    )
  ) == (0, 0)
}

test "a contour can cross or touch itself" {
  expect census("move 0 0; line 9 9; line 9 0; line 0 9; close") == (1, 0)
  expect census("move 0 0; cubic 200 100 -100 100 100 0; close") == (1, 0)
  expect census("move 0 0; line 9 0; line 9 9; line 5 0; line 0 9; close") == (0, 1)
  expect census("move 0 0; line 20 0; line 9 0; line 0 9; close") == (0, 1)
}

fn with_square(commands: Str) -> (Int, Int) { census("{square}; {commands}") }

test with_square {
  "move 2 2; line 2 8; line 8 8; close"       => (0, 0)
  "move 5 5; line 15 5; line 15 15; line 5 15; close" => (2, 0)
  "move 10 10; line 20 10; line 20 20; close" => (0, 1)            // Corner to corner.
  "move 10 5; line 20 0; line 20 10; close"   => (0, 1)            // Corner to edge.
  "move 10 0; line 20 0; line 20 10; line 10 10; close" => (0, 1)  // A shared edge.
  "move 5 0; line 20 0; line 20 5; line 5 5; close" => (2, 0)      // It crosses along an edge.
  "move -5 -5; line 15 15; line -9 30; close" => (2, 0)            // It crosses at the corners.
  square                                      => (0, 1)
}

fn arch_under_line(height: Str) -> (Int, Int) {
  census("{arch}; move 0 {height}; line 90 {height}; line 50 90; close")
}

test arch_under_line {
  "50.001" => (0, 0)
  "50"     => (0, 1)
  "49.999" => (2, 0)
}

test "curves that coincide or are tangent only touch" {
  expect census("{arch}; {arch}") == (0, 1)
  expect census("{arch}; move 10 1; quad 50 99 90 1; close") == (0, 1)
}

fn corner_beside_square(x: Str) -> (Int, Int) {
  with_square("move {x} 5; line 20 0; line 20 10; close")
}

// README.md says that outlines within 0.0001 units count as touching.
test corner_beside_square {
  "10.00011" => (0, 0)
  "10.00009" => (0, 1)
  "9.99991"  => (0, 1)
  "9.9998"   => (2, 0)
}

test "a curve that's nearly straight still crosses what its bulge reaches" {
  // It passes 0.001 below the point (50, 50), and the triangle's corner is half as far.
  bulge = "move 0 0; quad 50 49.998 100 100; line 0 100; close"
  expect census("{bulge}; move 50 49.9995; line 90 0; line 90 9; close") == (2, 0)
}

// In millionths, so it's always within the 0.0001 units that README.md says can't be told apart.
type Slip = Int where -70 <= it <= 70

test "a point that's repeated with a slip adds no contact" (seed: u32, at: u8, x: Slip, y: Slip) {
  contours = random_glyphs.weave(seed)
  var slipped = copy contours
  index = Int(at) % contours[0].segments.size
  point = contours[0].segments[index].start
  slipped[0].segments.insert(index, Segment { start: Point { x: point.x + x, y: point.y + y } })
  expect census_of(slipped) == census_of(contours)
}
