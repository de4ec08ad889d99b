// The work that the searches add up, to choose one sticking over another. None of it is shown.
import ./amber { comfortable_percent, gap_between, is_stretch, percent_of_gap }
import ./body { Limb }
import ./doubles
import ./pattern { Hit }
import ./song { Song }

// Costs are in centimeters of travel, so a hand will go this much further to avoid each thing.
pub const crossing_cost = 200
const rush_cost = 150
const stretch_cost = 150
const second_pedal_cost = 250
const wrong_lead_cost = 3
const lost_eighth_cost = 500

// With a crossed grip, giving a hi-hat to the other hand is worse than any amount of those, and the
// strain of one rush or stretch is worse than giving it them all. Strain grows by the square too,
// or a few quick doubles would beat a rushed roll that's hand to hand.
const open_hi_hat_cost = 1_000_000
const strain_cost = 100 * open_hi_hat_cost

fn of_strain(song: Song) -> Int {
  if song.drummer.grip == :crossed { strain_cost } else { 0 }
}

// Hurrying costs by its square, which is what makes the hands take turns in a roll.
pub fn of_hurry(song: Song, percent: Int) -> Int {
  square = percent * percent
  if percent <= comfortable_percent { return square / 40 }
  square / 40 + rush_cost + square / (comfortable_percent * comfortable_percent) * of_strain(song)
}

pub fn of_travel(song: Song, limb: Limb, from: Hit, to: Hit) -> Int {
  swung_by = song.lateness(to.step) - song.lateness(from.step)

  // Hands take turns in a swung roll too, so swing makes none of its pairs look easier to them.
  takes_turns = limb.pair == :hands and not song.is_keeping_time(limb, to)
  as_double = doubles.is_priced(song, from, to, swung_by < 0 and not takes_turns)
  is_in_roll = takes_turns and from.piece == to.piece and not as_double
  slices = gap_between(song, from, to) - (if is_in_roll { max(swung_by, 0) } else { 0 })
  hurry = of_hurry(song, percent_of_gap(song, limb, from, to, as_double, slices))
  song.kit.target(limb, from.piece).distance_to(song.kit.target(limb, to.piece)) + hurry
}

// A limb would rather not reach across the body. Other things being equal, the side that has the
// kick leads, and plays the even steps. The other foot only helps on the kick when it's needed.
pub fn of_stroke(song: Song, limb: Limb, hit: Hit) -> Int {
  is_leader = limb.side == song.kit.kick_side()
  lead = if is_leader == (hit.step % 2 == 0) { 0 } else { wrong_lead_cost }
  across = max(0, -song.kit.target(limb, hit.piece).x * limb.side.sign) / 3
  helping = if hit.piece == :kick and not is_leader { second_pedal_cost } else { 0 }
  stretch = if is_stretch(song, limb, hit) { stretch_cost + of_strain(song) } else { 0 }
  open = if song.is_keeping_time(limb.partner(), hit) { open_hi_hat_cost } else { 0 }
  lead + across + helping + stretch + open
}

// A silent hit is a `Loss`, which is worse than any work. This only favors an "&" over an "e" or
// an "a".
pub fn of_silence(song: Song, hit: Hit) -> Int {
  if hit.step % 2 == 0 and not song.pattern.meter.starts_beat(hit.step) {
    lost_eighth_cost
  } else {
    0
  }
}
