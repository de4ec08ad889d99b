// Who is playing: one of the three ready-made drummers, or one that's described limb by limb.
import ./body { Limb, Skill }

// A speed is in bpm of sixteenths.
pub const min_speed = 40
pub const max_speed = 250
pub type Speed = Int where min_speed <= it <= max_speed

pub data Speeds { run: Speed, double: Speed } where run <= double

// `speeds` is in the order of `Limb`, and `pace` is how quickly the limbs travel.
pub data Figures { speeds: [Speeds; 4], pace: Skill }

// `kept` has My own's figures, once it's been chosen in the song.
pub type Profile = ready_made(skill: Skill, kept: Figures?) | own(Figures)

pub table Grip | label: Str {
  open_handed  | "Open-handed"
  crossed      | "Crossed"
}

pub data Drummer { profile: Profile, grip: Grip = :open_handed }

pub fn Drummer.new(skill: Skill) -> Drummer { Drummer { profile: :ready_made(skill, none) } }

// This is none while My own is playing.
pub fn Drummer.skill(self) -> Skill? {
  if @profile is :ready_made(skill, _) { skill } else { none }
}

// My own's figures, whoever is playing.
pub fn Drummer.figures(self) -> Figures? {
  match @profile {
    :ready_made(_, kept) => kept
    :own(figures) => figures
  }
}

pub fn Drummer.pace(self) -> Skill {
  match @profile {
    :ready_made(skill, _) => skill
    :own(figures) => figures.pace
  }
}

// The speeds that are shown. A ready-made drummer's run is rounded down.
pub fn Drummer.speeds(self, limb: Limb) -> Speeds {
  match @profile {
    :ready_made(skill, _) => Speeds {
      run: 15_000 / body.recovery_ms(skill, limb.pair),
      double: body.double_bpm(skill, limb.pair),
    }
    :own(figures) => figures.speeds[Int(limb)]
  }
}

pub fn Drummer.with_skill(self, skill: Skill) -> Drummer {
  claim result.skill() == skill and result.figures() == @figures() and result.grip == @grip

  Drummer { ..self, profile: :ready_made(skill, @figures()) }
}

pub fn Drummer.as_own(self) -> Drummer {
  claim result.skill() is none and result.grip == @grip
  claim if @figures() is some(kept) {
    result.figures() == kept
  } else {
    result.pace() == @pace() and every limb: Limb { result.speeds(limb) == @speeds(limb) }
  }

  Drummer { ..self, profile: :own(@own_figures()) }
}

pub fn Drummer.with_speeds(self, limb: Limb, speeds: Speeds) -> Drummer {
  claim result.speeds(limb) == speeds and result.pace() == @as_own().pace() and result.grip == @grip
  claim every other: Limb {
    other == limb or result.speeds(other) == @as_own().speeds(other)
  }

  var figures = @own_figures()
  figures.speeds[Int(limb)] = speeds
  Drummer { ..self, profile: :own(figures) }
}

pub fn Drummer.with_pace(self, pace: Skill) -> Drummer {
  claim result.pace() == pace and result.grip == @grip
  claim every limb: Limb { result.speeds(limb) == @as_own().speeds(limb) }

  Drummer { ..self, profile: :own(Figures { ..@own_figures(), pace }) }
}

// Until it's been chosen, My own is a copy of whoever is playing.
fn Drummer.own_figures(self) -> Figures {
  shown = [@speeds(:left_hand), @speeds(:right_hand), @speeds(:left_foot), @speeds(:right_foot)]
  @figures() else Figures { speeds: shown, pace: @pace() }
}

// Returns none if the speed is out of range.
pub fn Speeds.with_run(self, bpm: Int) -> Speeds? {
  claim (result is none) == (bpm < 40 or bpm > 250)
  claim if result is some(next) { next.run == bpm and next.double == max(bpm, @double) }

  run = try Speed.of(bpm)
  Speeds { run, double: max(run, @double) }
}

// Returns none if the speed is out of range, or below the run's.
pub fn Speeds.with_double(self, bpm: Int) -> Speeds? {
  claim (result is none) == (bpm < @run or bpm > 250)
  claim if result is some(next) { next.run == @run and next.double == bpm }

  double = try Speed.of(bpm)
  if double < @run { none } else { Speeds { run: @run, double } }
}

pub const ns_per_ms = 1_000_000

// The time that a limb needs between two strokes in the same place.
pub fn Drummer.recovery_ns(self, limb: Limb) -> Int {
  claim if @skill() is none { result == 15_000_000_000 / @speeds(limb).run }

  match @profile {
    :ready_made(skill, _) => body.recovery_ms(skill, limb.pair) * ns_per_ms
    :own(figures) => sixteenth_ns(figures.speeds[Int(limb)].run)
  }
}

// The same, between the two strokes of a double.
pub fn Drummer.double_ns(self, limb: Limb) -> Int {
  claim result <= @recovery_ns(limb)
  claim result == 15_000_000_000 / @speeds(limb).double

  sixteenth_ns(@speeds(limb).double)
}

// Times are in nanoseconds so that this rounding is too fine to change what fits at any tempo.
fn sixteenth_ns(bpm: Speed) -> Int {
  claim 60 * ns_per_ms <= result <= 375 * ns_per_ms

  15_000 * ns_per_ms / bpm
}
