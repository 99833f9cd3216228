import ./curve { Vector }
import ./outline { unit }

test "the index finds the pieces that a scan does, before and after points move" (
  moves: List<(u8, i8, i8)>,
  x: i8,
  y: i8,
) {
  segments = List.filled_by(100, i => Segment { start: Point { x: i * unit, y: i % 7 * unit } })
  var figure = Figure.of([Contour { segments }])
  for (piece, to_x, to_y) in moves {
    figure.move(
      PointId { piece: piece % 100, slot: 0 },
      Point { x: Int(to_x) * unit, y: Int(to_y) * unit },
    )
  }

  bounds = Vector { x: F64(x), y: F64(y) }.bounds()
  expect figure.pieces_near(bounds, 3.0)
    == figure.indexes().filter(i => figure.pieces[i].bounds.is_near(bounds, 3.0))
  expect figure.indexes()
    .all(i => figure.pieces[i].curve.d == Vector.of(figure.pieces[(i + 1) % 100].segment.start))
}
