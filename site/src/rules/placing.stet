// Moving a piece of the kit. Pieces take up room, so they can't be piled up to save travel.
import ./body { Limb }
import ./kit { Kit, Piece, Spot }
import ./point { Point }

const stool_radius = 24

spec fn is_room_enough(across: Int, along: Int) -> Bool {
  across * across + along * along >= 16 * 16
}

spec fn hat_pedal_has_room(setup: Kit) -> Bool {
  (kick, hat) = (setup.spot(:kick), setup.spot(:hat_pedal))
  is_room_enough(hat.x - kick.x, hat.y - kick.y)
    and (not setup.has_double_pedal or is_room_enough(hat.x + kick.x, hat.y - kick.y))
}

// The middles of any two pedals are at least 16 cm apart. That can't be a claim on Kit, since an
// old song opens as it was written.
pub spec fn pedals_are_apart(setup: Kit) -> Bool {
  hat_pedal_has_room(setup)
    and (not setup.has_double_pedal or not -16 < 2 * setup.spot(:kick).x < 16)
}

// Moves a piece toward `wanted`, sliding it round whatever is in the way. If there's no room near
// there, it stays where it is.
pub fn move(edit setup: Kit, piece: Piece, wanted: Point) {
  claim if pedals_are_apart(old setup) { pedals_are_apart(setup) }

  // Even if the pedals overlapped, one that moves lands clear of the others.
  claim if setup.spot(:kick) != (old setup).spot(:kick) { pedals_are_apart(setup) }
  claim if setup.spot(:hat_pedal) != (old setup).spot(:hat_pedal) { hat_pedal_has_room(setup) }

  in_the_way = obstacles(setup, piece)
  var spot = nearest_spot(wanted)
  for _ in 0..12 {
    if is_on_own_mirror(setup, piece, spot) {
      spot.x = if spot.x < 0 { -piece.radius } else { piece.radius }
    }

    blocker = in_the_way.first_where(it => it.blocks(spot)) else {
      setup.spots[Int(piece)] = spot
      return
    }

    center = point.at(blocker.center)
    away = (point.at(spot) - center).normalize() else Point { x: 0.0, y: -1.0 }
    spot = nearest_spot(center + away * (F64(blocker.clearance_mm) / 10.0 + 1.0))
  }
}

// Switching it on moves the pedal that's in its way, if there is one.
pub fn with_double_pedal(setup: Kit, is_on: Bool) -> Kit {
  claim result.has_double_pedal == is_on
  claim if is_on { pedals_are_apart(result) }

  // That's the hat pedal, or the kick if it overlaps its own mirror, and nothing else moves.
  claim every piece: Piece {
    if result.spot(piece) != setup.spot(piece) {
      is_on
        and not pedals_are_apart(Kit { ..setup, has_double_pedal: true })
        and piece == (if -8 < setup.spot(:kick).x < 8 { :kick } else { :hat_pedal })
    }
  }

  // The same foot plays it.
  claim every limb: Limb {
    every piece: Piece {
      if is_on and setup.can_reach(limb, piece) { result.can_reach(limb, piece) }
    }
  }

  var switched = Kit { ..setup, has_double_pedal: is_on }
  if not is_on { return switched }
  if is_on_own_mirror(switched, :kick, setup.spot(:kick)) {
    step_aside(edit switched, :kick)
  } else if neighbors(switched, :hat_pedal).any(it => it.blocks(setup.spot(:hat_pedal))) {
    step_aside(edit switched, :hat_pedal)
  }

  switched
}

// Moves a pedal to the nearest free place that suits its foot. Of those that are as near, it takes
// the outermost. Sliding as `move` does could take it across the middle or out of reach.
fn step_aside(edit setup: Kit, pedal: Piece) {
  from = setup.spot(pedal)
  in_the_way = obstacles(setup, pedal)
  free = half_of_floor(from).filter(
    spot => not is_on_own_mirror(setup, pedal, spot)
      and not in_the_way.any(it => it.blocks(spot))
      and stays_in_reach(setup, pedal, spot)
  )
  setup.spots[Int(pedal)] = free.min_by(spot => (squared_distance(from, spot), -spot.x.abs()))
    else panic("two pedals and the stool can't cover all that a foot reaches")
}

// Every place that's on the same side of the drummer as `spot`.
fn half_of_floor(spot: Spot) -> List<Spot> {
  var spots = List<Spot>()
  for x in -kit.floor_half_width..=kit.floor_half_width {
    if (x < 0) != (spot.x < 0) { continue }
    for y in kit.floor_front..=kit.floor_back { spots.push(Spot { x, y }) }
  }

  spots
}

fn stays_in_reach(setup: Kit, piece: Piece, spot: Spot) -> Bool {
  var moved = copy setup
  moved.spots[Int(piece)] = spot
  Limb.all.all(limb => moved.can_reach(limb, piece) or not setup.can_reach(limb, piece))
}

fn is_on_own_mirror(setup: Kit, piece: Piece, spot: Spot) -> Bool {
  piece == :kick and setup.has_double_pedal and spot.x.abs() < piece.radius
}

// The middle of the piece that's moving has to stay `clearance_mm` away from `center`.
data Obstacle { center: Spot, clearance_mm: Int }

fn Obstacle.blocks(self, spot: Spot) -> Bool {
  100 * squared_distance(spot, @center) < @clearance_mm * @clearance_mm
}

fn squared_distance(a: Spot, b: Spot) -> Int {
  (a.x - b.x) * (a.x - b.x) + (a.y - b.y) * (a.y - b.y)
}

fn obstacles(setup: Kit, piece: Piece) -> List<Obstacle> {
  stool = Obstacle { center: Spot { x: 0, y: 0 }, clearance_mm: 10 * (stool_radius + piece.radius) }
  neighbors(setup, piece) + [stool]
}

fn neighbors(setup: Kit, piece: Piece) -> List<Obstacle> {
  var found = List<Obstacle>()
  for other in Piece.all {
    if other == piece or other.pair() != piece.pair() { continue }
    obstacle = Obstacle { center: setup.spot(other), clearance_mm: clearance_mm(piece, other) }
    found.push(obstacle)

    // The second pedal is on the hat pedal just when the kick is on the hat pedal's mirror image.
    if setup.has_double_pedal and other.build == :pedal {
      found.push(Obstacle { ..obstacle, center: Spot { ..obstacle.center, x: -obstacle.center.x } })
    }
  }

  found
}

// A cymbal can hang partly over its neighbor.
fn clearance_mm(a: Piece, b: Piece) -> Int {
  (a.radius + b.radius) * (if a.build == :cymbal or b.build == :cymbal { 7 } else { 10 })
}

fn nearest_spot(place: Point) -> Spot {
  Spot {
    x: place.x.round().to_int_clamped(-kit.floor_half_width, kit.floor_half_width),
    y: place.y.round().to_int_clamped(kit.floor_front, kit.floor_back),
  }
}
