// Says why each silent hit is silent, and which of the played ones are awkward.
import ./amber
import ./body { Limb }
import ./chords
import ./doubles { Passage }
import ./drummer { ns_per_ms }
import ./pattern { Hit, Step }
import ./song { Song, ms_per_minute }
import ./sticking { Sticking, Stroke }

// A limb's move from one hit to another.
pub data Trip { limb: Limb, from: Hit, to: Hit, is_double: Bool, needs_ms: Int, has_ms: Int }

pub type Trouble =
  | out_of_reach
  | outnumbered(busy: List<Limb>)
  | no_time(Trip)
  | rushed(Trip)
  | crossed(Limb)
  | stretched(Limb)

pub data Finding { hit: Hit, trouble: Trouble }

pub fn Finding.is_silent(self) -> Bool { @trouble is :out_of_reach | :outnumbered(_) | :no_time(_) }

pub fn Finding.trip(self) -> Trip? {
  match @trouble {
    :no_time(trip) | :rushed(trip) => trip
    else => none
  }
}

pub fn Trip.crosses_seam(self) -> Bool { @to.step < @from.step }

// These are in the order of the loop, and a hit has at most one.
pub fn findings(sticking: Sticking) -> List<Finding> {
  // Just the hits that have no limb are reported as silent.
  claim every finding in result {
    sticking.song.pattern.hits.has(finding.hit)
      and finding.is_silent() != sticking.limbs.has(finding.hit)
  }

  claim every hit, _ in sticking.song.pattern.hits {
    sticking.limbs.has(hit) or any finding in result { finding.hit == hit }
  }

  silent = sticking.silent_hits()
  var attempted = Set<Hit>()
  for (pair, step) in Set.of(silent.map(hit => (hit.piece.pair(), hit.step))) {
    for hit in chords.attempted_at(sticking.song, pair, step) { attempted.add(hit) }
  }

  var found =
    silent.map(hit => Finding { hit, trouble: why_silent(sticking, hit, attempted.has(hit)) })
  for hit, limb in sticking.limbs {
    if awkwardness(sticking, hit, limb) is some(trouble) { found.push(Finding { hit, trouble }) }
  }

  found.sorted_by(finding => (finding.hit.step, Int(finding.hit.piece)))
}

// Whether these could all be played, with none of them awkward.
pub fn is_easy(song: Song, strokes: [Stroke]) -> Bool {
  var sticking = Sticking(song)
  for stroke in strokes { sticking.offer(stroke.hit, stroke.limb) }
  sticking.limbs.size == strokes.size
    and strokes.all(stroke => awkwardness(sticking, stroke.hit, stroke.limb) is none)
}

// The steps of the awkward passages. A rushed move is awkward from its start to its end.
pub fn awkward_steps(song: Song, found: [Finding]) -> Set<Step> {
  var steps = Set<Step>()
  for finding in found {
    if finding.is_silent() { continue }
    start = finding.trip()?.from.step else finding.hit.step
    for offset in 0..=song.steps_between(start, finding.hit.step) {
      steps.add((start + offset) % song.pattern.length())
    }
  }

  steps
}

// If some limb is free on this step, this blames the move that came closest to being possible.
fn why_silent(sticking: Sticking, hit: Hit, was_attempted: Bool) -> Trouble {
  in_reach = Limb.all.filter(limb => sticking.song.kit.can_reach(limb, hit.piece))
  if in_reach.is_empty() { return :out_of_reach }

  strokes = sticking.strokes_at(hit.step)
  free = in_reach.filter(limb => strokes.all(stroke => stroke.limb != limb))
  closest = free.filter_map(limb => hardest_trip(sticking, hit, limb)).min_by(shortfall)
    else (if was_attempted { missed_swap(sticking, hit) } else { none })
    else return :outnumbered(in_reach)
  :no_time(closest)
}

// A hit that wasn't set aside has a limb to spare, so if that limb is busy, it's for lack of time.
// This is the move that keeps the pair from sharing the step's hits in a way that plays them all.
fn missed_swap(sticking: Sticking, hit: Hit) -> Trip? {
  (song, pair) = (sticking.song, hit.piece.pair())
  chord = chords.attempted_at(song, pair, hit.step)
  var blocked = List<Trip>()
  for way in chords.ways_to_play(song, pair, chord).filter(way => way.size == chord.size) {
    trips = way.filter_map(stroke => hardest_trip(sticking, stroke.hit, stroke.limb))
    if trips.max_by(shortfall) is some(hardest) and shortfall(hardest) > 0 { blocked.push(hardest) }
  }

  blocked.min_by(shortfall)
}

// The hardest move that a limb would have to make if this were its hit on that step.
fn hardest_trip(sticking: Sticking, hit: Hit, limb: Limb) -> Trip? {
  song = sticking.song
  others = sticking.part_of(limb).filter(other => other.step != hit.step)
  if others.is_empty() { return none }

  // In the order of play, starting from this hit.
  part = [hit] + others.sorted_by(other => song.steps_between(hit.step, other.step))
  trips = [1, 0].map(index => {
    passage = Passage(part, index)
    trip_between(song, limb, passage.from, passage.to, doubles.is_blamed(song, limb, passage))
  })

  trips.max_by(trip => (shortfall(trip), trip.to == hit))
}

fn shortfall(trip: Trip) -> Int { trip.needs_ms - trip.has_ms }

fn trip_between(song: Song, limb: Limb, from: Hit, to: Hit, is_double: Bool) -> Trip {
  (needs_ns, is_in_time) = if is_double {
    (song.drummer.double_ns(limb), song.has_double_time(limb, from, to))
  } else {
    (song.travel_ns(limb, from.piece, to.piece), song.has_time(limb, from, to))
  }

  // Both times are rounded down, which mustn't hide that a limb is late.
  has_ms = song.slices_between(from.step, to.step) * ms_per_minute / song.slices_per_minute()
  needs_ms = if is_in_time { needs_ns / ns_per_ms } else { max(needs_ns / ns_per_ms, has_ms + 1) }
  Trip { limb, from, to, is_double, needs_ms, has_ms }
}

fn awkwardness(sticking: Sticking, hit: Hit, limb: Limb) -> Trouble? {
  song = sticking.song
  part = sticking.part_of(limb)
  passage = Passage(part, part.find(hit) else panic("the limb plays this hit"))
  is_double = doubles.is_double(song, passage)
  if amber.is_rushed(song, limb, passage.from, hit, is_double) {
    return :rushed(trip_between(song, limb, passage.from, hit, is_double))
  }

  if sticking.latest_hit(limb.partner(), hit.step) is some(other)
      and amber.is_crossing(song, limb, hit, other) {
    return :crossed(limb)
  }

  if amber.is_stretch(song, limb, hit) { :stretched(limb) } else { none }
}
