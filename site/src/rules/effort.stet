// What makes a playable stroke hard work. The search steers clear of these, and the page turns
// amber where it couldn't.
import ./body { Limb }
import ./drummer { ns_per_ms }
import ./kit
import ./pattern { Hit }
import ./song { Song, ns_per_minute, slices_per_step }

// A stroke is rushed if it uses more than this much of the time that there is.
const comfortable_percent = 85

// The sticks can pass each other by this many centimeters before the arms cross.
const crossing_margin = 20

// After this long, a hand has had time to get out of the other's way.
const lingering_ms = 320

pub fn is_rushed(song: Song, limb: Limb, from: Hit, to: Hit, is_double: Bool) -> Bool {
  percent_of_gap(song, limb, from, to, is_double, gap_between(song, from, to)) > comfortable_percent
}

fn gap_between(song: Song, from: Hit, to: Hit) -> Int {
  if from.step == to.step {
    song.pattern.length() * slices_per_step
  } else {
    song.slices_between(from.step, to.step)
  }
}

// How much of the time between two of its strokes a limb needs. A double's share is rounded up, so
// that it's rushed as soon as it's over the limit.
fn percent_of_gap(song: Song, limb: Limb, from: Hit, to: Hit, is_double: Bool, slices: Int) -> Int {
  if is_double {
    return percent_at_most(song, song.drummer.double_ns(limb), slices)
  }

  // The time may have lost part of a nanosecond, which mustn't lose a whole percent.
  (song.travel_ns(limb, from.piece, to.piece) + 1) * song.slices_per_minute()
    / (slices * one_percent_ns)
}

const one_percent_ns = ns_per_minute / 100

pub fn percent_at_most(song: Song, trip_ns: Int, slices: Int) -> Int {
  (trip_ns * song.slices_per_minute()).ceil_div(slices * one_percent_ns)
}

// A time in which a trip this long isn't rushed.
pub fn unrushed_ns(trip_ns: Int) -> Int { (trip_ns * 100).ceil_div(comfortable_percent) }

// A number of steps that's enough for a trip this long, and for a hand to get out of the way.
pub fn steps_to_relax(song: Song, trip_ns: Int) -> Int {
  longest_ns = max(trip_ns, lingering_ms * ns_per_ms)
  song.steps_to_last(longest_ns * song.slices_per_minute() / ns_per_minute + 1)
}

// Whether the middle of the piece is beyond the limb, so that it only gets to the near edge.
pub fn is_stretch(song: Song, limb: Limb, hit: Hit) -> Bool {
  kit.root_of(limb).distance_to(song.kit.target(limb, hit.piece)) > kit.reach_of(limb.pair)
}

// Whether a hand has to go past the other one, whose latest stroke was `other`. A crossed grip
// is at home with its own hand on the hi-hat and the other on the snare.
pub fn is_crossing(song: Song, limb: Limb, hit: Hit, other: Hit) -> Bool {
  overlap = (song.kit.spot(other.piece).x - song.kit.spot(hit.piece).x) * limb.side.sign
  limb.pair == :hands
    and overlap > crossing_margin
    and song.slices_between(other.step, hit.step) * 60_000
      <= lingering_ms * song.slices_per_minute()
    and not (is_keeping_time(song, limb, hit) and other.piece == :snare)
    and not (is_keeping_time(song, limb.partner(), other) and hit.piece == :snare)
}

pub fn is_keeping_time(song: Song, limb: Limb, hit: Hit) -> Bool {
  hit.piece == :hi_hat and song.crossing_hand() == limb
}

// Whether there's a hi-hat in the beat that a crossed grip can get to without a stretch.
pub fn can_cross(song: Song) -> Bool {
  hand = song.crossing_hand() else return false
  song.pattern.hits.any((hit, _) => hit.piece == :hi_hat and not is_stretch(song, hand, hit))
}

// Costs are in centimeters of travel, so a hand will go this much further to avoid each thing.
pub const crossing_cost = 200
const rush_cost = 150
const stretch_cost = 150
const second_pedal_cost = 250
const wrong_lead_cost = 3
const lost_eighth_cost = 500

// With a crossed grip, giving a hi-hat to the other hand is worse than any amount of those, and the
// strain of one rush or stretch is worse than giving it them all. Strain grows by the square too,
// or a few quick doubles would beat a rushed roll that's hand to hand.
const open_hi_hat_cost = 1_000_000
const strain_cost = 100 * open_hi_hat_cost

fn cost_of_strain(song: Song) -> Int {
  if song.drummer.grip == :crossed { strain_cost } else { 0 }
}

// Hurrying costs by its square, which is what makes the hands take turns in a roll.
pub fn cost_of_hurry(song: Song, percent: Int) -> Int {
  square = percent * percent
  if percent <= comfortable_percent { return square / 40 }
  square / 40
    + rush_cost
    + square / (comfortable_percent * comfortable_percent) * cost_of_strain(song)
}

pub fn cost_of_travel(song: Song, limb: Limb, from: Hit, to: Hit) -> Int {
  swung_by = song.lateness(to.step) - song.lateness(from.step)

  // Hands take turns in a swung roll too, so swing makes none of its pairs look easier to them.
  takes_turns = limb.pair == :hands and not is_keeping_time(song, limb, to)
  is_double = is_lone_pair(song, from, to, swung_by < 0 and not takes_turns)
  is_in_roll = takes_turns and from.piece == to.piece and not is_double
  slices = gap_between(song, from, to) - (if is_in_roll { max(swung_by, 0) } else { 0 })
  hurry = cost_of_hurry(song, percent_of_gap(song, limb, from, to, is_double, slices))
  song.kit.target(limb, from.piece).distance_to(song.kit.target(limb, to.piece)) + hurry
}

// Whether these are on one piece, which has no other hit as close to them as they are to each
// other. Only such a pair is costed as a double. One within a roll can be played as a double too,
// but it costs its full time, so that the hands go on taking turns for as long as they can.
fn is_lone_pair(song: Song, from: Hit, to: Hit, is_drawn_together: Bool) -> Bool {
  if from.piece != to.piece or from == to { return false }
  gap = song.steps_between(from.step, to.step)

  // If swing has shortened this gap, it's lengthened those of as many steps on either side.
  near = if is_drawn_together { gap - 1 } else { gap }
  for offset in -near..=gap + near {
    if offset == 0 or offset == gap { continue }
    step = (from.step + offset).floor_mod(song.pattern.length())
    if song.pattern.hits.has(Hit { ..from, step }) { return false }
  }

  true
}

// A limb would rather not reach across the body. Other things being equal, the side that has the
// kick leads, and plays the even steps. The other foot only helps on the kick when it's needed.
pub fn cost_of_stroke(song: Song, limb: Limb, hit: Hit) -> Int {
  is_leader = limb.side == song.kit.kick_side()
  lead = if is_leader == (hit.step % 2 == 0) { 0 } else { wrong_lead_cost }
  across = max(0, -song.kit.target(limb, hit.piece).x * limb.side.sign) / 3
  helping = if hit.piece == :kick and not is_leader { second_pedal_cost } else { 0 }
  stretch = if is_stretch(song, limb, hit) { stretch_cost + cost_of_strain(song) } else { 0 }
  open = if is_keeping_time(song, limb.partner(), hit) { open_hi_hat_cost } else { 0 }
  lead + across + helping + stretch + open
}

// A silent hit is a `Loss`, which is worse than any effort. This only favors an "&" over an "e" or
// an "a".
pub fn cost_of_silence(song: Song, hit: Hit) -> Int {
  if hit.step % 2 == 0 and not song.pattern.meter.starts_beat(hit.step) {
    lost_eighth_cost
  } else {
    0
  }
}
