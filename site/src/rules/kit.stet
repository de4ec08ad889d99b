// The kit as seen from above, and what each limb can reach. Lengths are in centimeters. The stool
// is at the origin, and the drummer faces up the screen, where y is negative.
import ./body { Limb, Pair, Side }

pub const floor_half_width = 125
pub const floor_front = -118
pub const floor_back = 18

pub type Across = Int where -floor_half_width <= it <= floor_half_width
pub type Along = Int where floor_front <= it <= floor_back
pub data Spot { x: Across, y: Along }

pub fn Spot.distance_to(self, other: Spot) -> Int {
  claim result >= 0

  (across, along) = ((@x - other.x).abs(), (@y - other.y).abs())
  (across * across + along * along).isqrt()
}

pub type Build = cymbal | drum | pedal

// These are in the order of the grid's rows. When a hit has to go, the one with the least
// `importance` goes first.
pub table Piece | label: Str  | build: Build | radius: Int | importance: Int {
  crash         | "Crash"     | :cymbal      | 21          | 4
  ride          | "Ride"      | :cymbal      | 24          | 2
  hi_hat        | "Hi-hat"    | :cymbal      | 17          | 1
  high_tom      | "High tom"  | :drum        | 14          | 3
  mid_tom       | "Mid tom"   | :drum        | 15          | 3
  snare         | "Snare"     | :drum        | 17          | 5
  floor_tom     | "Floor tom" | :drum        | 20          | 3
  kick          | "Kick"      | :pedal       | 8           | 5
  hat_pedal     | "Hat pedal" | :pedal       | 8           | 1
}

pub fn Piece.pair(self) -> Pair {
  if @build == :pedal { :feet } else { :hands }
}

pub const piece_count = 9

// `spots` is in the order of `Piece`.
pub data Kit { spots: [Spot; piece_count], has_double_pedal: Bool = false }

pub fn Kit.spot(self, piece: Piece) -> Spot { @spots[Int(piece)] }

// The side of the hand and the foot that lead.
pub fn Kit.kick_side(self) -> Side {
  if @spot(:kick).x < 0 { :left } else { :right }
}

// Where a limb goes to play a piece. A double pedal mirrors the kick's pedal, so that each foot has
// one on its own side.
pub fn Kit.target(self, limb: Limb, piece: Piece) -> Spot {
  spot = @spot(piece)
  if piece == :kick and @has_double_pedal and not is_on_side_of(limb, spot) {
    return Spot { ..spot, x: -spot.x }
  }

  spot
}

fn is_on_side_of(limb: Limb, spot: Spot) -> Bool { (spot.x < 0) == (limb.side == :left) }

// The shoulder or the hip.
pub table root_of(limb: Limb) -> Spot {
  :left_hand  => Spot { x: -19, y: 0 }
  :right_hand => Spot { x: 19, y: 0 }
  :left_foot  => Spot { x: -10, y: 0 }
  :right_foot => Spot { x: 10, y: 0 }
}

// How far the tip of a stick, or a toe, can get from the limb's root.
pub table reach_of(pair: Pair) -> Int {
  :hands => 94
  :feet  => 66
}

// It's enough to reach a piece's rim. Arms may cross, but a foot stays on its own side.
pub fn Kit.can_reach(self, limb: Limb, piece: Piece) -> Bool {
  claim if result { (limb.pair == :feet) == (piece is :kick | :hat_pedal) }

  target = @target(limb, piece)
  limb.pair == piece.pair()
    and (limb.pair == :hands or is_on_side_of(limb, target))
    and root_of(limb).distance_to(target) <= reach_of(limb.pair) + piece.radius
}
