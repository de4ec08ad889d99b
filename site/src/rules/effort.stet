// What makes a playable stroke hard work. The search steers clear of these, and the page turns
// amber where it couldn't.
import ./body { Limb }
import ./drummer { ns_per_ms }
import ./kit
import ./pattern { Hit }
import ./song { Song, ns_per_minute }

// A stroke is rushed if it uses more than this much of the time that there is.
pub const comfortable_percent = 85

// The sticks can pass each other by this many centimeters before the arms cross.
const crossing_margin = 20

// After this long, a hand has had time to get out of the other's way.
const lingering_ms = 320

// How much of the time between two of its strokes a limb needs. A double's share is rounded up, so
// that it's rushed as soon as it's over the limit.
pub fn percent_of_time(song: Song, limb: Limb, from: Hit, to: Hit, is_double: Bool) -> Int {
  steps = if from.step == to.step {
    song.pattern.length()
  } else {
    song.steps_between(from.step, to.step)
  }

  if is_double {
    return percent_at_most(song, song.drummer.double_ns(limb), steps)
  }

  song.travel_ns(limb, from.piece, to.piece) * song.steps_per_minute() / (steps * one_percent_ns)
}

const one_percent_ns = ns_per_minute / 100

pub fn percent_at_most(song: Song, trip_ns: Int, steps: Int) -> Int {
  (trip_ns * song.steps_per_minute()).ceil_div(steps * one_percent_ns)
}

// A number of steps that's enough for a trip this long, and for a hand to get out of the way.
pub fn steps_to_relax(song: Song, trip_ns: Int) -> Int {
  max(trip_ns, lingering_ms * ns_per_ms) * song.steps_per_minute() / ns_per_minute + 1
}

// Whether the middle of the piece is beyond the limb, so that it only gets to the near edge.
pub fn is_stretch(song: Song, limb: Limb, hit: Hit) -> Bool {
  kit.root_of(limb).distance_to(song.kit.target(limb, hit.piece)) > kit.reach_of(limb.pair)
}

// Whether a hand has to go past the other one, whose latest stroke was `other`.
pub fn is_crossing(song: Song, limb: Limb, hit: Hit, other: Hit) -> Bool {
  overlap = (song.kit.spot(other.piece).x - song.kit.spot(hit.piece).x) * limb.side.sign
  limb.pair == :hands
    and overlap > crossing_margin
    and song.steps_between(other.step, hit.step) * 60_000 <= lingering_ms * song.steps_per_minute()
}

// Costs are in centimeters of travel, so a hand will go this much further to avoid each thing.
pub const crossing_cost = 200
const rush_cost = 150
const stretch_cost = 150
const second_pedal_cost = 250
const wrong_lead_cost = 3
const lost_eighth_cost = 500

// Hurrying costs by its square, which is what makes the hands take turns in a roll.
pub fn cost_of_hurry(percent: Int) -> Int {
  percent * percent / 40 + (if percent > comfortable_percent { rush_cost } else { 0 })
}

pub fn cost_of_travel(song: Song, limb: Limb, from: Hit, to: Hit) -> Int {
  hurry = cost_of_hurry(percent_of_time(song, limb, from, to, is_lone_pair(song, from, to)))
  song.kit.target(limb, from.piece).distance_to(song.kit.target(limb, to.piece)) + hurry
}

// Whether these are on one piece, which has no other hit as close to them as they are to each
// other. Only such a pair is costed as a double. One within a roll can be played as a double too,
// but it costs its full time, so that the hands go on taking turns for as long as they can.
fn is_lone_pair(song: Song, from: Hit, to: Hit) -> Bool {
  if from.piece != to.piece or from == to { return false }
  gap = song.steps_between(from.step, to.step)
  for offset in -gap..=2 * gap {
    if offset == 0 or offset == gap { continue }
    step = (from.step + offset).floor_mod(song.pattern.length())
    if song.pattern.hits.has(Hit { ..from, step }) { return false }
  }

  true
}

// A limb would rather not reach across the body. Other things being equal, the side that has the
// kick leads, and plays the even steps. The other foot only helps on the kick when it's needed.
pub fn cost_of_stroke(song: Song, limb: Limb, hit: Hit) -> Int {
  is_leader = (song.kit.spot(:kick).x >= 0) == (limb.side == :right)
  lead = if is_leader == (hit.step % 2 == 0) { 0 } else { wrong_lead_cost }
  across = max(0, -song.kit.target(limb, hit.piece).x * limb.side.sign) / 3
  helping = if hit.piece == :kick and not is_leader { second_pedal_cost } else { 0 }
  lead + across + helping + (if is_stretch(song, limb, hit) { stretch_cost } else { 0 })
}

// A silent hit is a `Loss`, which is worse than any effort. This only favors an "&" over an "e" or
// an "a".
pub fn cost_of_silence(song: Song, hit: Hit) -> Int {
  if hit.step % 2 == 0 and not song.pattern.meter.starts_beat(hit.step) {
    lost_eighth_cost
  } else {
    0
  }
}
