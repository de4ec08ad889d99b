// Turns a sticking into a performance, a step at a time. Times are in microseconds, except that a
// stroke's is in nanoseconds. Rounding that would take time from one side of a swung step.
import ./body { Limb }
import ./drummer { Drummer }
import ./kit { Piece, Spot }
import ./pattern { Hit, Step }
import ./song { Song, slices_per_step, trip_ns }
import ./sticking { Sticking, Stroke, are_distinct, leaves_time }

part proofs/transport

// `missed` has the hits whose limbs couldn't get there, after a change to the song.
pub data Tick { step: Step, starts_at: Int, lasts: Int, strokes: List<Stroke>, missed: List<Hit> }

// A stroke as it's made. This holds the piece's place too, since the piece may be moved later.
pub data Struck { limb: Limb, piece: Piece, spot: Spot, at_ns: Int, drummer: Drummer }

pub fn Struck.new(song: Song, stroke: Stroke, at_ns: Int) -> Struck {
  Stroke { hit, limb } = stroke
  Struck {
    limb,
    piece: hit.piece,
    spot: song.kit.target(limb, hit.piece),
    at_ns,
    drummer: song.drummer,
  }
}

// A limb's last two strokes.
data Recent { earlier: Struck?, latest: Struck }

// `next_at` is when the next step would start if it were straight, so swing can't move the beat.
// `history` has every stroke that a tick has held, however the song has changed along the way.
pub type Transport {
  next_step: Step,
  pub readonly next_at: Int,
  recent: Map<Limb, Recent>,
  history: ProofOnly<List<Struck>>,
}
  // A limb has had its full time before each stroke, unless that one ends a double.
  claim every limb: Limb { is_playable(made_by(limb, @history)) }
  claim every limb: Limb { @recent.get(limb) == last_two(made_by(limb, @history)) }
  // No stroke is ever forgotten.
  claim every method {
    old @history.size <= @history.size and @history[..old @history.size] == old @history
  }

spec fn made_by(limb: Limb, history: [Struck]) -> [Struck] { history.filter(it => it.limb == limb) }

spec fn last_two(part: [Struck]) -> Recent? {
  Recent { earlier: part.get(part.size - 2), latest: try part.last() }
}

spec fn is_playable(part: [Struck]) -> Bool {
  every index in 1..part.size {
    (before, next) = (part[index - 1], part[index])
    gap = next.at_ns - before.at_ns
    is_double = before.piece == next.piece
      and (index == 1 or before.at_ns - part[index - 2].at_ns > gap)
      and (index == part.size - 1 or part[index + 1].at_ns - next.at_ns > gap)
    gap >= trip_ns(next.drummer, next.limb, before.spot, next.spot, is_double: is_double)
  }
}

spec fn has_full_time(before: Struck, next: Struck) -> Bool {
  next.at_ns - before.at_ns >= trip_ns(next.drummer, next.limb, before.spot, next.spot)
}

// The stroke has its time, and doesn't come so soon that it spoils a double that's just been
// played.
spec fn Transport.can_make(self, next: Struck) -> Bool {
  Recent { earlier, latest } = @recent.get(next.limb) else return true
  gap = next.at_ns - latest.at_ns
  spoils = earlier is some(first)
    and not has_full_time(first, latest)
    and gap <= latest.at_ns - first.at_ns
  is_run = earlier is some(first) and latest.at_ns - first.at_ns <= gap
  is_double = latest.piece == next.piece and not is_run
  not spoils
    and gap >= trip_ns(next.drummer, next.limb, latest.spot, next.spot, is_double: is_double)
}

// The stroke needn't be part of a double.
spec fn Transport.is_rested_for(self, next: Struck) -> Bool {
  recent = @recent.get(next.limb) else return true
  has_full_time(recent.latest, next)
}

pub fn Transport.new(starts_at: Int) -> Transport {
  claim result.next_step == 0 and result.next_at == starts_at and result.history == []
  claim every sticking: Sticking {
    every limb: Limb { result.is_keeping_up(sticking, limb) }
  }

  Transport { next_step: 0, next_at: starts_at, recent: Map(), history: proof_only([]) }
}

// After a stall, the loop goes on from where it was, and doesn't play what it missed in a burst.
pub fn Transport.wait_until(edit self, time: Int) {
  claim @next_at == max(old @next_at, time)
  claim @next_step == old @next_step and @history == old @history
  claim every sticking: Sticking {
    every limb: Limb {
      if (old self).is_keeping_up(sticking, limb) { @is_keeping_up(sticking, limb) }
    }
  }

  @next_at = max(@next_at, time)
}

pub fn Transport.advance(edit self, sticking: Sticking, is_slow_motion: Bool = false) -> Tick {
  spec at_ns = (old self).next_ns(sticking.song, is_slow_motion)

  // A hit sounds only on its own step, and by the limb that it was given to.
  claim every stroke in result.strokes {
    stroke.hit.step == result.step and sticking.limbs.get(stroke.hit) == stroke.limb
  }

  // No hit sounds twice, and no limb strikes twice.
  claim are_distinct(result.strokes)

  // A stroke is left out only if its limb can't get there from its last one.
  claim every hit, limb in sticking.limbs {
    stroke = Stroke { hit, limb }
    is_due = hit.step == result.step and (old self).can_make(Struck(sticking.song, stroke, at_ns))
    result.strokes.has(stroke) == is_due
  }

  // Just the ones that are left out are reported as missed.
  claim every hit: Hit {
    result.missed.has(hit)
      == (hit.step == result.step
        and sticking.limbs.get(hit) is some(limb)
        and not result.strokes.has(Stroke { hit, limb }))
  }

  // While the song is left alone, every stroke sounds. After a change, that's true again of each
  // limb from the first stroke that it has its full time for.
  claim every hit, limb in sticking.limbs {
    if hit.step == result.step and (old self).is_keeping_up(sticking, limb) {
      result.strokes.has(Stroke { hit, limb })
    }
  } by {
    if hit.step == result.step and (old self).is_keeping_up(sticking, limb) {
      strikes_in_time(old self, sticking, Stroke { hit, limb }, at_ns)
    }
  }

  claim every limb: Limb {
    has_rejoined = any it in result.strokes {
      it.limb == limb and (old self).is_rested_for(Struck(sticking.song, it, at_ns))
    }

    if (old self).is_keeping_up(sticking, limb) or has_rejoined { @is_keeping_up(sticking, limb) }
  } by {
    keeps_up(old self, self, sticking, result.strokes, is_slow_motion, limb)
  }

  claim @history
    == old @history + result.strokes.map(stroke => Struck(sticking.song, stroke, at_ns))

  // The steps go round in order, and each starts as the one before it ends.
  claim result.step == (old self).step_in(sticking.song)
  claim @next_step == (result.step + 1) % sticking.song.pattern.length()
  claim result.starts_at == at_ns / 1000
  claim result.starts_at + result.lasts == @next_ns(sticking.song, is_slow_motion) / 1000

  // Whatever the swing is or has been, it moves only an "e" or an "a". That comes after the swing's
  // share of its eighth.
  spec straight_micros = step_micros(sticking.song) * (if is_slow_motion { 3 } else { 1 })
  claim @next_at == old @next_at + straight_micros
  claim if sticking.song.pattern.meter == :triplets or result.step % 2 == 0 {
    at_ns == old @next_at * 1000
  } else {
    eighth_ns = 2 * straight_micros * 1000
    (at_ns - (old @next_at - straight_micros) * 1000) * 100 == sticking.song.swing * eighth_ns
  }

  // No swing sounds a step early, or as late as the next one.
  claim old @next_at * 1000 <= at_ns < @next_at * 1000

  song = sticking.song
  (step, starts_ns) = (@step_in(song), @next_ns(song, is_slow_motion))
  due = sticking.strokes_at(step)
  strokes = @strike_all(song, due, starts_ns)
  missed = due.filter(stroke => not strokes.has(stroke)).map(stroke => stroke.hit)
  @next_step = (step + 1) % song.pattern.length()
  @next_at += step_micros(song) * slowdown(is_slow_motion)
  (starts_at, ends_at) = (starts_ns / 1000, @next_ns(song, is_slow_motion) / 1000)
  Tick { step, starts_at, lasts: ends_at - starts_at, strokes, missed }
}

// Whether going over to this sticking now would miss every stroke of a beat or an "&". It's never
// so twice running.
pub fn Transport.would_drop_beat(self, sticking: Sticking, is_slow_motion: Bool = false) -> Bool {
  song = sticking.song
  (step, starts_ns) = (@step_in(song), @next_ns(song, is_slow_motion))
  due = sticking.strokes_at(step)
  @next_step % 2 == 0
    and not due.is_empty()
    and not due.any(stroke => @is_in_time(Struck(song, stroke, starts_ns)))
}

fn slowdown(is_slow_motion: Bool) -> Int {
  if is_slow_motion { 3 } else { 1 }
}

// When the next step starts, with its swing.
fn Transport.next_ns(self, song: Song, is_slow_motion: Bool) -> Int {
  @next_at * 1000 + late_ns(song, @step_in(song)) * slowdown(is_slow_motion)
}

fn late_ns(song: Song, step: Step) -> Int {
  song.lateness(step) * step_micros(song) * (1000 / slices_per_step)
}

// A loop that's been shortened under the playhead starts again.
fn Transport.step_in(self, song: Song) -> Step {
  if @next_step < song.pattern.length() { @next_step } else { 0 }
}

// This rounds up, so that no limb gets less time than the sticking allowed for.
fn step_micros(song: Song) -> Int {
  claim (result - 1) * song.steps_per_minute() < 60_000_000 <= result * song.steps_per_minute()

  60_000_000.ceil_div(song.steps_per_minute())
}

// Returns the strokes that were made.
fn Transport.strike_all(edit self, song: Song, due: [Stroke], now: Int) -> List<Stroke> {
  proved require are_distinct(due)

  claim @next_at == old @next_at and @next_step == old @next_step
  claim result == due.filter(it => (old self).can_make(Struck(song, it, now)))
  claim are_distinct(result)
  claim @history == old @history + result.map(it => Struck(song, it, now))
  claim every limb: Limb { is_noted(old self, self, song, result, now, limb) }

  var made = List<Stroke>()
  for index, stroke in due {
    invariant made == due[..index].filter(it => (old self).can_make(Struck(song, it, now)))
    invariant every limb: Limb { is_noted(old self, self, song, made, now, limb) }

    prove every it in made { it.limb != stroke.limb }
    if @strike(Struck(song, stroke, now)) { made.push(stroke) }
  }

  made
}

// Makes a stroke, unless it's too soon.
fn Transport.strike(edit self, next: Struck) -> Bool {
  claim result == (old self).can_make(next)

  if not @is_in_time(next) { return false }
  @recent[next.limb] = Recent { earlier: @recent.get(next.limb)?.latest, latest: next }
  @history = proof_only(@history + [next])
  true
}

// Within one sticking this is always true. But the song can be edited as it plays, and the new
// sticking may want a limb that the old one has just left somewhere else.
fn Transport.is_in_time(self, next: Struck) -> Bool {
  claim result == @can_make(next)
  claim result or not is_playable(made_by(next.limb, @history) + [next])

  Recent { earlier, latest } = @recent.get(next.limb) else return true
  var is_double = next.piece == latest.piece
  if earlier is some(first) {
    (last_gap, gap) = (latest.at_ns - first.at_ns, next.at_ns - latest.at_ns)

    // A double that's been sounded stays one only if a longer gap follows it.
    if gap <= last_gap and not gets_there(first, latest) { return false }
    if last_gap <= gap { is_double = false }
  }

  gets_there(latest, next, is_double: is_double)
}

fn gets_there(from: Struck, to: Struck, is_double: Bool = false) -> Bool {
  to.at_ns - from.at_ns >= trip_ns(to.drummer, to.limb, from.spot, to.spot, is_double: is_double)
}

// The limb could get to any of its hits by the time that one comes round.
spec fn Transport.is_keeping_up(self, sticking: Sticking, limb: Limb) -> Bool {
  song = sticking.song
  recent = @recent.get(limb) else return true
  can_join(sticking, limb, recent, @next_at * 1000 - recent.latest.at_ns, @step_in(song))
}

// The same, for a limb that will have been on its way for `lead` nanoseconds when `step` would
// start if it were straight.
spec fn can_join(sticking: Sticking, limb: Limb, recent: Recent, lead: Int, step: Step) -> Bool {
  opaque
  (song, latest) = (sticking.song, recent.latest)
  (is_rested, has_doubled) = how_it_arrived(recent, song.drummer.recovery_ns(limb))
  (is_rested or has_doubled) and every hit, owner in sticking.limbs {
    time = lead + ns_until(song, step, hit.step)
    target = song.kit.target(limb, hit.piece)
    can_double = is_rested
      and hit.piece == latest.piece
      and target == latest.spot
      and time >= song.drummer.double_ns(limb)
      and has_time_after(sticking, limb, hit)
    owner != limb or time >= trip_ns(song.drummer, limb, latest.spot, target) or can_double
  }
}

// From the straight start of one step to the swung start of another.
spec fn ns_until(song: Song, from: Step, to: Step) -> Int {
  song.steps_between(from, to) * step_micros(song) * 1000 + late_ns(song, to)
}

// Whether a limb's last gap was long enough to come before any double, and whether it was short
// enough for any full one to follow it.
spec fn how_it_arrived(recent: Recent, recovery_ns: Int) -> (Bool, Bool) {
  earlier = recent.earlier else return (true, false)
  is_short = recent.latest.at_ns - earlier.at_ns < recovery_ns
  (has_full_time(earlier, recent.latest) and not is_short, is_short)
}

spec fn has_time_after(sticking: Sticking, limb: Limb, hit: Hit) -> Bool {
  every next, owner in sticking.limbs {
    owner != limb or next == hit or sticking.song.has_time(limb, hit, next)
  }
}

// This is about any two strokes of a limb in a whole performance, and doesn't rely on `trip_ns`.
pub proof fn no_limb_sounds_twice_at_once(transport: Transport, limb: Limb, a: Size, b: Size) {
  spec part = made_by(limb, transport.history)

  require a < b < part.size

  claim part[b].at_ns - part[a].at_ns >= 60_000_000

  if a + 1 < b { no_limb_sounds_twice_at_once(transport, limb, a, b - 1) }
}

// However the song has changed, no limb is short of its full time twice running.
pub proof fn no_limb_hurries_twice(transport: Transport, limb: Limb, index: Size) {
  spec part = made_by(limb, transport.history)

  require index + 2 < part.size

  claim has_full_time(part[index], part[index + 1])
    or has_full_time(part[index + 1], part[index + 2])
}

// Where in the loop this tick has got to, in steps.
pub fn Tick.position_at(self, time: Int) -> F64 {
  F64(@step) + (F64(time - @starts_at) / F64(@lasts)).clamp(0.0, 0.999)
}
