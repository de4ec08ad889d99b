import random
import ./helpers { pick }
import ./layouts { Layout }

fn after_moving(piece: Piece, x: F64, y: F64) -> Spot {
  var setup = Layout.standard.kit()
  move(edit setup, piece, Point { x, y })
  setup.spot(piece)
}

expect after_moving(:ride, 100.2, -9.6) == Spot { x: 100, y: -10 }
expect after_moving(:ride, 900.0, -900.0) == Spot { x: 125, y: -118 }

// The floor tom is at (58, -30), and the two radiuses add up to 37.
expect after_moving(:snare, 70.0, -30.0) == Spot { x: 96, y: -30 }

// Pedals go under drums.
expect after_moving(:kick, 58.0, -30.0) == Spot { x: 58, y: -30 }

test "no piece ends up inside another, or on the stool" (
  layout: Layout,
  moves: List<(Piece, Spot)>,
) {
  var setup = layout.kit()
  for (piece, spot) in moves { move(edit setup, piece, point.at(spot)) }
  for piece in Piece.all {
    expect setup.spot(piece).distance_to(Spot { x: 0, y: 0 }) >= 24 + piece.radius
    for other in Piece.all.filter(other => other != piece and other.pair() == piece.pair()) {
      expect setup.spot(piece).distance_to(setup.spot(other)) >= clearance_mm(piece, other) / 10
    }
  }
}

fn least_pedal_gap(setup: Kit) -> Int {
  (kick, hat) = (setup.spot(:kick), setup.spot(:hat_pedal))
  if not setup.has_double_pedal { return kick.distance_to(hat) }
  second = Spot { x: -kick.x, y: kick.y }
  min(kick.distance_to(hat), min(second.distance_to(hat), second.distance_to(kick)))
}

// Within `most` centimeters each way.
fn offset(edit rng: random.Rng, most: Int) -> Point {
  Point { x: F64(rng.below(2 * most + 1) - most), y: F64(rng.below(2 * most + 1) - most) }
}

// Moves a pedal to near a pedal, its mirror image or the middle of the kit.
fn crowd_pedals(edit setup: Kit, edit rng: random.Rng) {
  pedals: List<Piece> = [:kick, :hat_pedal]
  near = point.at(setup.spot(pick(edit rng, pedals)))
  aim = Point { x: near.x * pick(edit rng, [1.0, -1.0, 0.0]), y: near.y }
  move(edit setup, pick(edit rng, pedals), aim + offset(edit rng, pick(edit rng, [0, 1, 4, 30])))
}

test "no move and no switch puts one pedal on another" (layout: Layout, seed: u16) {
  var setup = layout.kit(), rng = random.new(seed)
  for _ in 0..30 {
    if rng.chance(0.2) {
      setup = with_double_pedal(setup, not setup.has_double_pedal)
    } else {
      crowd_pedals(edit setup, edit rng)
    }

    expect least_pedal_gap(setup) >= 16
  }
}

fn with_pedals(kick: Spot, hat: Spot) -> Kit {
  var setup = Layout.standard.kit()
  setup.spots[Int(Piece.kick)] = kick
  setup.spots[Int(Piece.hat_pedal)] = hat
  setup
}

fn after_switching(kick: (Int, Int), hat: (Int, Int)) -> List<(Int, Int)> {
  setup = with_pedals(Spot { x: kick.0, y: kick.1 }, Spot { x: hat.0, y: hat.1 })
  with_double_pedal(setup, true).spots[Int(Piece.kick)..].map(spot => (Int(spot.x), Int(spot.y)))
}

test "the switch moves a pedal to the nearest place where its foot plays it" {
  expect after_switching((-24, -55), (24, -55)) == [(-24, -55), (40, -55)]
  expect after_switching((0, -55), (-38, -45)) == [(8, -55), (-38, -45)]
  expect after_switching((-1, -55), (-38, -45)) == [(-8, -55), (-38, -45)]

  // The hat pedal would be nearer at (-10, -86), which is out of reach.
  expect after_switching((10, -70), (-10, -74)) == [(10, -70), (-26, -73)]

  // At (8, -55), the kick's mirror would be on the hat pedal.
  expect after_switching((0, -55), (-16, -54)) == [(8, -68), (-16, -54)]
}

test "the switch always finds room close by" (seed: u16) {
  var setup = Layout.standard.kit(), rng = random.new(seed)
  for _ in 0..8 {
    crowd_pedals(edit setup, edit rng)
    switched = with_double_pedal(setup, true)
    for piece in Piece.all {
      (from, to) = (setup.spot(piece), switched.spot(piece))
      expect from.distance_to(to) <= 32 and (from.x < 0) == (to.x < 0)
      expect to.distance_to(Spot { x: 0, y: 0 }) >= 24 + piece.radius
    }
  }
}

test "it finds room wherever a link has put the pedals" (kick: Spot, hat: Spot?) {
  setup = with_pedals(kick, hat else Spot { ..kick, x: -kick.x })
  expect least_pedal_gap(with_double_pedal(setup, true)) >= 16
}
