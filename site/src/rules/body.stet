// The drummer's limbs, and how quickly they move.

pub type Pair = hands | feet

// `sign` is the sign of x on that side of the drummer.
pub table Side | sign: Int | letter: Str {
  left         | -1        | "L"
  right        | 1         | "R"
}

pub table Limb | label: Str   | pair: Pair | side: Side {
  left_hand    | "left hand"  | :hands     | :left
  right_hand   | "right hand" | :hands     | :right
  left_foot    | "left foot"  | :feet      | :left
  right_foot   | "right foot" | :feet      | :right
}

pub table limb_on(pair: Pair, side: Side) -> Limb {
  :hands | :left  => :left_hand
  :hands | :right => :right_hand
  :feet  | :left  => :left_foot
  :feet  | :right => :right_foot
}

// The other hand, or the other foot.
pub fn Limb.partner(self) -> Limb {
  limb_on(@pair, if @side == :left { :right } else { :left })
}

pub table Skill | label: Str {
  beginner      | "Beginner"
  gigging       | "Gigging"
  virtuoso      | "Virtuoso"
}

// The time that a limb needs between two strokes in the same place.
pub table recovery_ms(skill: Skill, pair: Pair) -> Int {
  :beginner | :hands => 160
  :gigging  | :hands => 110
  :virtuoso | :hands => 85
  :beginner | :feet  => 210
  :gigging  | :feet  => 135
  :virtuoso | :feet  => 105
}

// How fast a limb can play just two strokes, in bpm of sixteenths.
pub table double_bpm(skill: Skill, pair: Pair) -> Int {
  :beginner | :hands => 120
  :gigging  | :hands => 180
  :virtuoso | :hands => 230
  :beginner | :feet  => 95
  :gigging  | :feet  => 150
  :virtuoso | :feet  => 190
}

// The time that travel adds.
pub table ms_per_meter(skill: Skill, pair: Pair) -> Int {
  :beginner | :hands => 210
  :gigging  | :hands => 140
  :virtuoso | :hands => 95
  :beginner | :feet  => 900
  :gigging  | :feet  => 600
  :virtuoso | :feet  => 400
}
