// Which limb plays which hit. The page's rules are claims on this type, and the sound, the grid and
// the drawn drummer all go by a value of it.
import ./body { Limb }
import ./pattern { Hit, Step }
import ./song { Song }

part proofs/sticking

// A hit is a key of `limbs`, so it can't have two. One that isn't there is left silent.
pub type Sticking { pub readonly song: Song, pub readonly limbs: Map<Hit, Limb> }
  // Only what's written is played, and by a limb that can reach it.
  claim every hit, limb in @limbs {
    @song.pattern.hits.has(hit) and @song.kit.can_reach(limb, hit.piece)
  }
  // A limb has time to get from each of its hits to each of the others, in full or as a double.
  claim every a, limb in @limbs {
    every b, other in @limbs {
      a == b or limb != other or leaves_time(@song, @limbs, limb, a, b)
    }
  }

// The limb has its full time, or else a double's time, and its full time on either side. A gap that
// has its full time is longer than one on a single piece that hasn't, so that is a double.
pub spec fn leaves_time(song: Song, limbs: Map<Hit, Limb>, limb: Limb, from: Hit, to: Hit) -> Bool {
  stands_apart = song.has_time(limb, to, from) and every third, owner in limbs {
    owner != limb
      or third == from
      or third == to
      or (song.has_time(limb, third, from) and song.has_time(limb, to, third))
  }

  song.has_time(limb, from, to) or (song.has_double_time(limb, from, to) and stands_apart)
}

pub data Stroke { hit: Hit, limb: Limb }

pub fn Sticking.new(take song: Song) -> Sticking { Sticking { song, limbs: Map() } }

// Whether a limb could play this hit as well as all that it already has.
pub fn Sticking.has_room(self, hit: Hit, limb: Limb) -> Bool {
  // Only reach and time can refuse a hit.
  claim result or not @song.kit.can_reach(limb, hit.piece) or any other, owner in @limbs {
    owner == limb
      and not (leaves_time(@song, @limbs, limb, hit, other)
        and leaves_time(@song, @limbs, limb, other, hit))
  }

  @song.kit.can_reach(limb, hit.piece) and @limbs.all((other, owner) => {
    owner != limb
      or @song.can_play_both(limb, hit, other)
      or @can_double(limb, hit, other)
      or @can_double(limb, other, hit)
  })
}

fn Sticking.can_double(self, limb: Limb, from: Hit, to: Hit) -> Bool {
  if not (@song.has_double_time(limb, from, to) and @song.has_time(limb, to, from)) { return false }
  @limbs.all((third, owner) => {
    owner != limb
      or third == from
      or third == to
      or (@song.has_time(limb, third, from) and @song.has_time(limb, to, third))
  })
}

// Gives a silent hit to a limb, if the rules allow that.
pub fn Sticking.offer(edit self, hit: Hit, limb: Limb) {
  claim identical(@song, old @song)
  claim every other, owner in old @limbs { @limbs.get(other) == owner }

  if @song.pattern.hits.has(hit) and not @limbs.has(hit) and @has_room(hit, limb) {
    @limbs[hit] = limb
  }
}

// Offers every silent hit to every limb, starting with the most important.
pub fn Sticking.fill_gaps(edit self) {
  claim identical(@song, old @song)
  claim every hit, _ in @song.pattern.hits { @is_settled(hit) }

  written =
    @song.pattern.hits.keys().sorted_by(hit => (-hit.piece.importance, Int(hit.piece), hit.step))
  for index, hit in written {
    invariant identical(@song, old @song)
    invariant every earlier in written[..index] { @is_settled(earlier) }

    if @limbs.has(hit) { continue }
    limb = Limb.all.first_where(limb => @has_room(hit, limb)) else continue
    spec before = self
    @offer(hit, limb)
    prove every earlier in written[..index] { @is_settled(earlier) } by {
      room_only_shrinks(before, self, earlier)
    }
  }
}

// The hit is played, or no limb has room for it.
pub spec fn Sticking.is_settled(self, hit: Hit) -> Bool {
  @limbs.has(hit) or every limb: Limb { not @has_room(hit, limb) }
}

// What sounds on a step.
pub fn Sticking.strokes_at(self, step: Step) -> List<Stroke> {
  claim every stroke in result {
    stroke.hit.step == step and @limbs.get(stroke.hit) == stroke.limb
  }

  claim every hit, limb in @limbs { hit.step != step or result.has(Stroke { hit, limb }) }
  claim are_distinct(result)

  var strokes = List<Stroke>()
  for hit, limb in @limbs {
    if hit.step == step { strokes.push(Stroke { hit, limb }) }
  }

  strokes
}

// No two of these have the same hit, or the same limb.
pub spec fn are_distinct(strokes: [Stroke]) -> Bool {
  every b in 0..strokes.size {
    every a in 0..b {
      strokes[a].hit != strokes[b].hit and strokes[a].limb != strokes[b].limb
    }
  }
}

// A limb's hits, in the order that it plays them.
pub fn Sticking.part_of(self, limb: Limb) -> List<Hit> {
  @limbs.keys().filter(hit => @limbs.get(hit) == limb).sorted_by(hit => hit.step)
}

// A limb's last hit up to and including a step. That may be from the time before round the loop.
pub fn Sticking.latest_hit(self, limb: Limb, step: Int) -> Hit? {
  part = @part_of(limb)
  part.last_where(hit => hit.step <= step) else part.last()
}

// The hits that are written but not played.
pub fn Sticking.silent_hits(self) -> List<Hit> {
  claim every hit: Hit {
    result.has(hit) == (@song.pattern.hits.has(hit) and not @limbs.has(hit))
  }

  @song.pattern.hits.keys().filter(hit => not @limbs.has(hit))
}

// These say what must never happen in a performance, without relying on `has_time`.

pub proof fn no_limb_strikes_twice_at_once(sticking: Sticking, limb: Limb, a: Hit, b: Hit) {
  require sticking.limbs.get(a) == limb and sticking.limbs.get(b) == limb and a != b
  claim a.step != b.step
}

// Play the loop over and over, and take any stroke and any later one by the same limb, `laps` loops
// on. There's time to travel between them, even if they're the same hit. The one exception is a
// double, which has its own time.
pub proof fn no_limb_is_ever_late(sticking: Sticking, limb: Limb, from: Hit, to: Hit, laps: Size) {
  require sticking.limbs.get(from) == limb and sticking.limbs.get(to) == limb

  spec song = sticking.song
  spec length = song.pattern.bars * song.pattern.meter.steps_per_bar
  spec gap = laps * length * 50 + start_of(song, to.step) - start_of(song, from.step)
  spec rate = song.tempo * song.pattern.meter.steps_per_beat * 50
  claim if gap > 0 and song.travel_ns(limb, from.piece, to.piece) * rate > gap * 60_000_000_000 {
    is_double_of(sticking, limb, from, to, gap)
      and song.drummer.double_ns(limb) * rate <= gap * 60_000_000_000
  }

  if from != to and not song.has_time(limb, from, to) {
    short_gap_is_double(sticking, limb, from, to)
  }
}

// When a step starts, if each pair of steps takes 100 and the swing is the first one's share.
spec fn start_of(song: Song, step: Step) -> Int {
  step / 2 * 100 + step % 2 * (if song.pattern.meter == :triplets { 50 } else { song.swing })
}

// The two strokes are `gap` apart on one piece. Going round the loop from the first, the limb has
// no other stroke until over `gap` after the second, or in the last `gap`.
spec fn is_double_of(sticking: Sticking, limb: Limb, from: Hit, to: Hit, gap: Int) -> Bool {
  (song, lap) = (sticking.song, sticking.song.pattern.length() * 50)
  from.piece == to.piece and 2 * gap < lap and every third, owner in sticking.limbs {
    later = (start_of(song, third.step) - start_of(song, from.step)).floor_mod(lap)
    owner != limb or third == from or third == to or 2 * gap < later < lap - gap
  }
}
