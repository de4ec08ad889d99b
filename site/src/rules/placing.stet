// Moving a piece of the kit. Pieces take up room, so they can't be piled up to save travel.
import ./kit { Kit, Piece, Spot }
import ./point { Point }

const stool_radius = 24.0

spec fn is_room_enough(across: Int, along: Int) -> Bool {
  across * across + along * along >= 16 * 16
}

spec fn hat_pedal_has_room(setup: Kit) -> Bool {
  (kick, hat) = (setup.spot(:kick), setup.spot(:hat_pedal))
  is_room_enough(hat.x - kick.x, hat.y - kick.y)
    and (not setup.has_double_pedal or is_room_enough(hat.x + kick.x, hat.y - kick.y))
}

// The middles of any two pedals are at least 16 cm apart. That can't be a claim on Kit, since an
// old song opens as it was written.
pub spec fn pedals_are_apart(setup: Kit) -> Bool {
  hat_pedal_has_room(setup)
    and (not setup.has_double_pedal or not -16 < 2 * setup.spot(:kick).x < 16)
}

// Moves a piece toward `wanted`, sliding it round whatever is in the way. If there's no room near
// there, it stays where it is.
pub fn move(edit setup: Kit, piece: Piece, wanted: Point) {
  claim if pedals_are_apart(old setup) { pedals_are_apart(setup) }

  // Even if the pedals overlapped, one that moves lands clear of the others.
  claim if setup.spot(:kick) != (old setup).spot(:kick) { pedals_are_apart(setup) }
  claim if setup.spot(:hat_pedal) != (old setup).spot(:hat_pedal) { hat_pedal_has_room(setup) }

  in_the_way = obstacles(setup, piece)
  var spot = nearest_spot(wanted)
  for _ in 0..12 {
    place = point.at(spot)
    blocker = in_the_way.first_where(it => (place - it.center).length() < it.clearance) else {
      setup.spots[Int(piece)] = spot
      return
    }

    away = (place - blocker.center).normalize() else Point { x: 0.0, y: -1.0 }
    spot = nearest_spot(blocker.center + away * (blocker.clearance + 1.0))
  }
}

pub fn with_double_pedal(setup: Kit, is_on: Bool) -> Kit {
  claim result.has_double_pedal == is_on
  claim if is_on { pedals_are_apart(result) }

  Kit { ..setup, has_double_pedal: is_on }
}

// The middle of the piece that's moving has to stay `clearance` away from `center`.
data Obstacle { center: Point, clearance: F64 }

fn obstacles(setup: Kit, piece: Piece) -> List<Obstacle> {
  stool = Obstacle { center: Point.zero(), clearance: stool_radius + F64(piece.radius) }
  others = Piece.all.filter(other => other != piece and other.pair() == piece.pair())
  others.map(other => Obstacle {
    center: point.at(setup.spot(other)),
    clearance: clearance(piece, other),
  }) + [stool]
}

// A cymbal can hang partly over its neighbor.
fn clearance(a: Piece, b: Piece) -> F64 {
  F64(a.radius + b.radius) * (if a.build == :cymbal or b.build == :cymbal { 0.7 } else { 1.0 })
}

fn nearest_spot(place: Point) -> Spot {
  Spot {
    x: place.x.round().to_int_clamped(-kit.floor_half_width, kit.floor_half_width),
    y: place.y.round().to_int_clamped(kit.floor_front, kit.floor_back),
  }
}
