// Why a limb that's keeping up with a sticking goes on doing so.
part of transport

// The limb's latest stroke is the one that it has among these, or else is what it was before.
spec fn is_noted(
  before: Transport,
  after: Transport,
  song: Song,
  made: [Stroke],
  limb: Limb,
) -> Bool {
  if any it in made { it.limb == limb } {
    every it in made {
      it.limb != limb or after.recent.get(limb)?.latest == Struck(song, it, before.next_at)
    }
  } else {
    after.recent.get(limb) == before.recent.get(limb)
  }
}

proof fn keeps_up(
  before: Transport,
  after: Transport,
  sticking: Sticking,
  made: [Stroke],
  limb: Limb,
) {
  spec (song, lasts) = (sticking.song, after.next_at - before.next_at)
  spec step = before.step_in(song)

  require is_noted(before, after, song, made, limb)
  require every it in made {
    it.hit.step == step and sticking.limbs.get(it.hit) == it.limb
  }

  require lasts >= step_micros(song) and after.next_step == (step + 1) % song.pattern.length()

  claim if before.is_keeping_up(sticking, limb) or made.any(it => it.limb == limb) {
    after.is_keeping_up(sticking, limb)
  }

  if made.first_where(it => it.limb == limb) is some(stroke) {
    // The sticking leaves time to get from this hit to each of the limb's others.
    joins_after_striking(sticking, limb, stroke.hit, lasts, after.next_step)
  } else {
    if before.recent.get(limb)?.latest is some(last) {
      // A limb that rests gains at least a step's time, as each of its hits comes a step nearer.
      joins_after_resting(sticking, limb, last.spot, before.next_at - last.at, step, lasts)
    }
  }
}

proof fn joins_after_resting(
  sticking: Sticking,
  limb: Limb,
  from: Spot,
  lead: Int,
  step: Step,
  lasts: Int,
) {
  spec length = sticking.song.pattern.length()

  require step < length and lasts >= step_micros(sticking.song)

  claim if can_join(sticking, limb, from, lead, step) {
    can_join(sticking, limb, from, lead + lasts, (step + 1) % length)
  }
}

proof fn joins_after_striking(sticking: Sticking, limb: Limb, from: Hit, lasts: Int, next: Step) {
  spec song = sticking.song

  require sticking.limbs.get(from) == limb and lasts >= step_micros(song)
  require next == (from.step + 1) % song.pattern.length()

  claim can_join(sticking, limb, song.kit.target(limb, from.piece), lasts, next)

  prove every to, player in sticking.limbs {
    if player == limb {
      (lasts + song.steps_between(next, to.step) * step_micros(song)) * 1000
        >= song.travel_ns(limb, from.piece, to.piece)
    }
  } by {
    no_limb_is_ever_late(sticking, limb, from, to, if from.step < to.step { 0 } else { 1 })
    rounding_loses_no_time(
      song,
      song.travel_ns(limb, from.piece, to.piece),
      song.steps_between(next, to.step) + 1,
    )
  }
}

proof fn rounding_loses_no_time(song: Song, ns: Int, steps: Int) {
  require steps >= 0 and ns * song.steps_per_minute() <= steps * 60_000_000_000
  claim ns <= steps * step_micros(song) * 1000
}
