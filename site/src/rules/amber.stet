// What makes a playable stroke awkward, so that the page shows it in amber: a rush, a stretch or
// crossed arms. What the searches pay to avoid them is in costs.stet.
import ./body { Limb }
import ./drummer { ns_per_ms }
import ./kit
import ./pattern { Hit }
import ./song { Song, ms_per_minute, ns_per_minute, slices_per_step }

// A stroke is rushed if it uses more than this much of the time that there is.
pub const comfortable_percent = 85

// The sticks can pass each other by this many centimeters before the arms cross.
const crossing_margin = 20

// After this long, a hand has had time to get out of the other's way.
const lingering_ms = 320

pub fn is_rushed(song: Song, limb: Limb, from: Hit, to: Hit, is_double: Bool) -> Bool {
  percent_of_gap(song, limb, from, to, is_double, gap_between(song, from, to)) > comfortable_percent
}

// The slices from one of a limb's strokes to its next, which is a whole loop if it has only one.
pub fn gap_between(song: Song, from: Hit, to: Hit) -> Int {
  if from.step == to.step {
    song.pattern.length() * slices_per_step
  } else {
    song.slices_between(from.step, to.step)
  }
}

// How much of the time between two of its strokes a limb needs. A double's share is rounded up, so
// that it's rushed as soon as it's over the limit.
pub fn percent_of_gap(
  song: Song,
  limb: Limb,
  from: Hit,
  to: Hit,
  is_double: Bool,
  slices: Int,
) -> Int {
  if is_double {
    return percent_at_most(song, song.drummer.double_ns(limb), slices)
  }

  // The time may have lost part of a nanosecond, which mustn't lose a whole percent.
  (song.travel_ns(limb, from.piece, to.piece) + 1) * song.slices_per_minute()
    / (slices * one_percent_ns)
}

const one_percent_ns = ns_per_minute / 100

pub fn percent_at_most(song: Song, trip_ns: Int, slices: Int) -> Int {
  (trip_ns * song.slices_per_minute()).ceil_div(slices * one_percent_ns)
}

// A time in which a trip this long isn't rushed.
pub fn unrushed_ns(trip_ns: Int) -> Int { (trip_ns * 100).ceil_div(comfortable_percent) }

// A number of steps that's enough for a trip this long, and for a hand to get out of the way.
pub fn steps_to_relax(song: Song, trip_ns: Int) -> Int {
  longest_ns = max(trip_ns, lingering_ms * ns_per_ms)
  song.steps_to_last(longest_ns * song.slices_per_minute() / ns_per_minute + 1)
}

// Whether the middle of the piece is beyond the limb, so that it only gets to the near edge.
pub fn is_stretch(song: Song, limb: Limb, hit: Hit) -> Bool {
  kit.root_of(limb).distance_to(song.kit.target(limb, hit.piece)) > kit.reach_of(limb.pair)
}

// Whether a hand has to go past the other one, whose latest stroke was `other`. A crossed grip
// is at home with its own hand on the hi-hat and the other on the snare.
pub fn is_crossing(song: Song, limb: Limb, hit: Hit, other: Hit) -> Bool {
  overlap = (song.kit.spot(other.piece).x - song.kit.spot(hit.piece).x) * limb.side.sign
  limb.pair == :hands
    and overlap > crossing_margin
    and song.slices_between(other.step, hit.step) * ms_per_minute
      <= lingering_ms * song.slices_per_minute()
    and not (song.is_keeping_time(limb, hit) and other.piece == :snare)
    and not (song.is_keeping_time(limb.partner(), other) and hit.piece == :snare)
}
