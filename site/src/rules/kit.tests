import ./layouts { Layout }

fn limbs_for(kit: Kit, piece: Piece) -> List<Limb> {
  Limb.all.filter(limb => kit.can_reach(limb, piece))
}

expect Piece.all.size == piece_count
expect Spot { x: -10, y: 0 }.distance_to(Spot { x: 20, y: -40 }) == 50

test "on the standard kit, both hands reach every drum and cymbal" {
  for piece in Piece.all.filter(piece => piece.build != :pedal) {
    expect limbs_for(Layout.standard.kit(), piece) == [:left_hand, :right_hand]
  }
}

test "a pedal belongs to the foot on its side" {
  expect limbs_for(Layout.standard.kit(), :kick) == [:right_foot]
  expect limbs_for(Layout.standard.kit(), :hat_pedal) == [:left_foot]
  expect limbs_for(Layout.left_handed.kit(), :kick) == [:left_foot]
}

test "a double pedal gives the kick to both feet" {
  doubled = Kit { ..Layout.standard.kit(), has_double_pedal: true }
  expect limbs_for(doubled, :kick) == [:left_foot, :right_foot]
  expect doubled.target(:left_foot, :kick) == Spot { x: -24, y: -55 }
  expect limbs_for(doubled, :hat_pedal) == [:left_foot]
}

test "a drum is in reach for as long as its rim is" {
  var moved = Layout.standard.kit()
  moved.spots[Int(Piece.snare)] = Spot { x: 19, y: -111 }
  expect limbs_for(moved, :snare) == [:right_hand]
  moved.spots[Int(Piece.snare)] = Spot { x: 19, y: -112 }
  expect limbs_for(moved, :snare) == []
}
