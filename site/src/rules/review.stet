// Says why each silent hit is silent, and which of the played ones are awkward.
import ./body { Limb }
import ./effort
import ./pattern { Hit, Step }
import ./song { Song }
import ./sticking { Sticking }

// A limb's move from one hit to another.
pub data Trip { limb: Limb, from: Hit, to: Hit, needs_ms: Int, has_ms: Int }

pub type Trouble =
  | out_of_reach
  | outnumbered(busy: List<Limb>)
  | no_time(Trip)
  | rushed(Trip)
  | crossed(Limb)
  | stretched(Limb)

pub data Finding { hit: Hit, trouble: Trouble }

pub fn Finding.is_silent(self) -> Bool { @trouble is :out_of_reach | :outnumbered(_) | :no_time(_) }

pub fn Finding.trip(self) -> Trip? {
  match @trouble {
    :no_time(trip) | :rushed(trip) => trip
    else => none
  }
}

pub fn Trip.crosses_seam(self) -> Bool { @to.step < @from.step }

// These are in the order of the loop, and a hit has at most one.
pub fn findings(sticking: Sticking) -> List<Finding> {
  var found = sticking.silent_hits().map(hit => Finding { hit, trouble: why_silent(sticking, hit) })
  for hit, limb in sticking.limbs {
    if awkwardness(sticking, hit, limb) is some(trouble) { found.push(Finding { hit, trouble }) }
  }

  found.sorted_by(finding => (finding.hit.step, Int(finding.hit.piece)))
}

// The steps of the awkward passages. A rushed move is awkward from its start to its end.
pub fn awkward_steps(song: Song, found: [Finding]) -> Set<Step> {
  var steps = Set<Step>()
  for finding in found {
    if finding.is_silent() { continue }
    start = finding.trip()?.from.step else finding.hit.step
    for offset in 0..=song.steps_between(start, finding.hit.step) {
      steps.add((start + offset) % song.pattern.length())
    }
  }

  steps
}

// If some limb is free on this step, this blames the move that came closest to being possible.
fn why_silent(sticking: Sticking, hit: Hit) -> Trouble {
  in_reach = Limb.all.filter(limb => sticking.song.kit.can_reach(limb, hit.piece))
  if in_reach.is_empty() { return :out_of_reach }

  strokes = sticking.strokes_at(hit.step)
  free = in_reach.filter(limb => strokes.all(stroke => stroke.limb != limb))
  closest = free.filter_map(limb => hardest_trip(sticking, hit, limb)).min_by(shortfall)
    else return :outnumbered(in_reach)
  :no_time(closest)
}

// The hardest move that a limb would have to make if it took this hit as well.
fn hardest_trip(sticking: Sticking, hit: Hit, limb: Limb) -> Trip? {
  var trips = List<Trip>()
  for other in sticking.part_of(limb) {
    trips.push(trip_between(sticking.song, limb, other, hit))
    trips.push(trip_between(sticking.song, limb, hit, other))
  }

  trips.max_by(trip => (shortfall(trip), trip.to == hit))
}

fn shortfall(trip: Trip) -> Int { trip.needs_ms - trip.has_ms }

fn trip_between(song: Song, limb: Limb, from: Hit, to: Hit) -> Trip {
  needs_ms = song.travel_ms(limb, from.piece, to.piece)
  has_ms = song.steps_between(from.step, to.step) * 60_000 / song.steps_per_minute()
  Trip { limb, from, to, needs_ms, has_ms }
}

fn awkwardness(sticking: Sticking, hit: Hit, limb: Limb) -> Trouble? {
  song = sticking.song
  if sticking.latest_hit(limb, hit.step - 1) is some(before)
      and effort.percent_of_time(song, limb, before, hit) > effort.comfortable_percent {
    return :rushed(trip_between(song, limb, before, hit))
  }

  if sticking.latest_hit(limb.partner(), hit.step) is some(other)
      and effort.is_crossing(song, limb, hit, other) {
    return :crossed(limb)
  }

  if effort.is_stretch(song, limb, hit) { :stretched(limb) } else { none }
}
