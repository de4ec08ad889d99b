// Moving a piece of the kit. Pieces take up room, so they can't be piled up to save travel.
import ./kit { Kit, Piece, Spot }
import ./point { Point }

const stool_radius = 24.0

// Moves a piece toward `wanted`, sliding it round whatever is in the way. If there's no room near
// there, it stays where it is.
pub fn move(edit setup: Kit, piece: Piece, wanted: Point) {
  in_the_way = obstacles(setup, piece)
  var spot = nearest_spot(wanted)
  for _ in 0..12 {
    place = point.at(spot)
    blocker = in_the_way.first_where(it => (place - it.center).length() < it.clearance) else {
      setup.spots[Int(piece)] = spot
      return
    }

    away = (place - blocker.center).normalize() else Point { x: 0.0, y: -1.0 }
    spot = nearest_spot(blocker.center + away * (blocker.clearance + 1.0))
  }
}

// The middle of the piece that's moving has to stay `clearance` away from `center`.
data Obstacle { center: Point, clearance: F64 }

fn obstacles(setup: Kit, piece: Piece) -> List<Obstacle> {
  stool = Obstacle { center: Point.zero(), clearance: stool_radius + F64(piece.radius) }
  others = Piece.all.filter(other => other != piece and other.pair() == piece.pair())
  others.map(other => Obstacle {
    center: point.at(setup.spot(other)),
    clearance: clearance(piece, other),
  }) + [stool]
}

// A cymbal can hang partly over its neighbor.
fn clearance(a: Piece, b: Piece) -> F64 {
  F64(a.radius + b.radius) * (if a.build == :cymbal or b.build == :cymbal { 0.7 } else { 1.0 })
}

fn nearest_spot(place: Point) -> Spot {
  Spot {
    x: place.x.round().to_int_clamped(-kit.floor_half_width, kit.floor_half_width),
    y: place.y.round().to_int_clamped(kit.floor_front, kit.floor_back),
  }
}
