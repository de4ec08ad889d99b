import ./layouts { Layout }

fn after_moving(piece: Piece, x: F64, y: F64) -> Spot {
  var setup = Layout.standard.kit()
  move(edit setup, piece, Point { x, y })
  setup.spot(piece)
}

expect after_moving(:ride, 100.2, -9.6) == Spot { x: 100, y: -10 }
expect after_moving(:ride, 900.0, -900.0) == Spot { x: 125, y: -118 }

// The floor tom is at (58, -30), and the two radiuses add up to 37.
expect after_moving(:snare, 70.0, -30.0) == Spot { x: 96, y: -30 }

// Pedals go under drums.
expect after_moving(:kick, 58.0, -30.0) == Spot { x: 58, y: -30 }

test "no piece ends up inside another, or on the stool" (
  layout: Layout,
  moves: List<(Piece, Spot)>,
) {
  var setup = layout.kit()
  for (piece, spot) in moves { move(edit setup, piece, point.at(spot)) }
  for piece in Piece.all {
    expect setup.spot(piece).distance_to(Spot { x: 0, y: 0 }) >= 24 + piece.radius
    for other in Piece.all.filter(other => other != piece and other.pair() == piece.pair()) {
      expect F64(setup.spot(piece).distance_to(setup.spot(other)))
        >= clearance(piece, other).floor()
    }
  }
}
