// On so small a grid, shared corners and overlapping edges are the usual case.
type Small = Int where 0 <= it <= 3
type Polygon = List<(Small, Small)> where 1 <= it.size <= 6

fn chords_of(polygon: Polygon) -> List<Chord> {
  points = polygon.map(((x, y)) => Point { x, y })
  List.filled_by(points.size, i => Chord { start: points[i], end: points[(i + 1) % points.size] })
}

test "one polygon leaves another as often as it enters it" (first: Polygon, second: Polygon) {
  others = chords_of(second)
  expect chords_of(first).sum(chord => others.sum(other => chord.crossing(other))) == 0
}

fn chord(x1: Int, y1: Int, x2: Int, y2: Int) -> Chord {
  Chord {
    start: Vector { x: F64(x1), y: F64(y1) }.to_point(),
    end: Vector { x: F64(x2), y: F64(y2) }.to_point(),
  }
}

test "a crossing has a side and a place" {
  expect chord(0, 0, 8, 0).crossing(chord(2, -1, 2, 3)) == 1
  expect chord(0, 0, 8, 0).crossing(chord(2, 3, 2, -1)) == -1
  expect chord(0, 0, 8, 0).approach(chord(2, -1, 2, 3))
    == Approach { at: Vector { x: 2.0, y: 0.0 }, distance: 0.0 }
}

test "chords that don't cross are closest at an end" {
  expect chord(0, 0, 8, 0).approach(chord(2, 5, 3, 1)).distance == 1.0
  expect chord(0, 0, 8, 0).approach(chord(11, 0, 20, 0)).distance == 3.0
  expect chord(0, 0, 0, 0).approach(chord(3, 4, 3, 4)).distance == 5.0
}
