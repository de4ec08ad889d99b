// Ready-made ways to set up the kit.
import ./kit { Kit, Piece, Spot }
import ./placing

pub table Layout | label: Str {
  standard       | "Standard"
  left_handed    | "Left-handed"
  stadium        | "Stadium"
}

pub fn Layout.kit(self) -> Kit {
  claim placing.pedals_are_apart(Kit { ..result, has_double_pedal: true })

  var spots = [Spot { x: 0, y: 0 }; kit.piece_count]
  for piece in Piece.all {
    usual = standard_spot(piece)
    spots[Int(piece)] = match self {
      :standard => usual
      :left_handed => Spot { ..usual, x: -usual.x }
      :stadium => stadium_spot(piece)
    }
  }

  Kit { spots }
}

table standard_spot(piece: Piece) -> Spot {
  :crash     => Spot { x: -54, y: -84 }
  :ride      => Spot { x: 66, y: -76 }
  :hi_hat    => Spot { x: -62, y: -44 }
  :high_tom  => Spot { x: -17, y: -82 }
  :mid_tom   => Spot { x: 15, y: -85 }
  :snare     => Spot { x: -1, y: -45 }
  :floor_tom => Spot { x: 58, y: -30 }
  :kick      => Spot { x: 24, y: -55 }
  :hat_pedal => Spot { x: -38, y: -45 }
}

table stadium_spot(piece: Piece) -> Spot {
  :crash     => Spot { x: -88, y: -84 }
  :ride      => Spot { x: 96, y: -72 }
  :hi_hat    => Spot { x: -78, y: -34 }
  :high_tom  => Spot { x: -32, y: -90 }
  :mid_tom   => Spot { x: 46, y: -86 }
  :snare     => Spot { x: -1, y: -47 }
  :floor_tom => Spot { x: 76, y: -18 }
  :kick      => Spot { x: 25, y: -58 }
  :hat_pedal => Spot { x: -46, y: -46 }
}
