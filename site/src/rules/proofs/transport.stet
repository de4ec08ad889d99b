// Why a limb that's keeping up with a sticking goes on doing so.
part of transport

// The limb's latest stroke is the one that it has among these, or else nothing has changed.
spec fn is_noted(
  before: Transport,
  after: Transport,
  song: Song,
  made: [Stroke],
  limb: Limb,
) -> Bool {
  if any it in made { it.limb == limb } {
    every it in made {
      it.limb != limb
        or after.recent.get(limb) == Recent {
          earlier: before.recent.get(limb)?.latest,
          latest: Struck(song, it, before.next_at),
        }
    }
  } else {
    after.recent.get(limb) == before.recent.get(limb)
  }
}

proof fn keeps_up(
  before: Transport,
  after: Transport,
  sticking: Sticking,
  made: [Stroke],
  limb: Limb,
) {
  spec (song, lasts) = (sticking.song, after.next_at - before.next_at)
  spec step = before.step_in(song)

  require is_noted(before, after, song, made, limb)
  require every it in made {
    it.hit.step == step and sticking.limbs.get(it.hit) == it.limb
  }

  require lasts >= step_micros(song) and after.next_step == (step + 1) % song.pattern.length()

  spec has_rejoined = any it in made {
    it.limb == limb and before.is_rested_for(Struck(song, it, before.next_at))
  }

  claim if before.is_keeping_up(sticking, limb) or has_rejoined {
    after.is_keeping_up(sticking, limb)
  }

  if made.first_where(it => it.limb == limb) is some(stroke) {
    // The sticking leaves time to get from this hit to each of the limb's others.
    recent = Recent {
      earlier: before.recent.get(limb)?.latest,
      latest: Struck(song, stroke, before.next_at),
    }

    if before.is_keeping_up(sticking, limb) { strikes_in_time(before, sticking, stroke) }
    if before.is_keeping_up(sticking, limb) or has_rejoined {
      joins_after_striking(sticking, limb, stroke.hit, recent, lasts, after.next_step)
    }
  } else {
    if before.recent.get(limb) is some(recent) {
      // A limb that rests gains at least a step's time, as each of its hits comes a step nearer.
      joins_after_resting(sticking, limb, recent, before.next_at - recent.latest.at, step, lasts)
    }
  }
}

// A limb that's keeping up makes its next stroke, either with its full time or to end a double.
proof fn strikes_in_time(transport: Transport, sticking: Sticking, stroke: Stroke) {
  spec (song, limb) = (sticking.song, stroke.limb)
  spec next = Struck(song, stroke, transport.next_at)

  require sticking.limbs.get(stroke.hit) == limb and stroke.hit.step == transport.step_in(song)
  require transport.is_keeping_up(sticking, limb)

  claim transport.can_make(next)
  claim if transport.recent.get(limb) is some(recent) and not has_full_time(recent.latest, next) {
    (next.at - recent.latest.at) * 1000 < song.drummer.recovery_ns(limb)
      and has_time_after(sticking, limb, stroke.hit)
  }

  if transport.recent.get(limb) is some(recent) {
    first_of_its_hits(sticking, stroke, recent, transport.next_at - recent.latest.at)
  }
}

proof fn first_of_its_hits(sticking: Sticking, stroke: Stroke, recent: Recent, lead: Int) {
  spec (song, limb, hit) = (sticking.song, stroke.limb, stroke.hit)
  spec arrival = how_it_arrived(recent, song.drummer.recovery_ns(limb))
  spec target = song.kit.target(limb, hit.piece)

  require sticking.limbs.get(hit) == limb and can_join(sticking, limb, recent, lead, hit.step)

  claim arrival.0 or arrival.1
  claim lead * 1000 >= trip_ns(song.drummer, limb, recent.latest.spot, target)
    or (arrival.0
      and hit.piece == recent.latest.piece
      and target == recent.latest.spot
      and lead * 1000 >= song.drummer.double_ns(limb)
      and has_time_after(sticking, limb, hit))
}

proof fn joins_after_resting(
  sticking: Sticking,
  limb: Limb,
  recent: Recent,
  lead: Int,
  step: Step,
  lasts: Int,
) {
  spec length = sticking.song.pattern.length()

  require step < length and lasts >= step_micros(sticking.song)

  claim if can_join(sticking, limb, recent, lead, step) {
    can_join(sticking, limb, recent, lead + lasts, (step + 1) % length)
  }
}

proof fn joins_after_striking(
  sticking: Sticking,
  limb: Limb,
  from: Hit,
  recent: Recent,
  lasts: Int,
  next: Step,
) {
  spec song = sticking.song
  spec arrival = how_it_arrived(recent, song.drummer.recovery_ns(limb))
  spec (is_rested, has_doubled) = (arrival.0, arrival.1)

  require sticking.limbs.get(from) == limb and lasts >= step_micros(song)
  require next == (from.step + 1) % song.pattern.length()
  require recent.latest.piece == from.piece
    and recent.latest.spot == song.kit.target(limb, from.piece)
  require is_rested or (has_doubled and has_time_after(sticking, limb, from))

  claim can_join(sticking, limb, recent, lasts, next)

  prove every to, player in sticking.limbs {
    time = (lasts + song.steps_between(next, to.step) * step_micros(song)) * 1000
    if player == limb {
      time >= song.travel_ns(limb, from.piece, to.piece)
        or (is_rested
          and to.piece == from.piece
          and time >= song.drummer.double_ns(limb)
          and has_time_after(sticking, limb, to))
    }
  } by {
    steps = song.steps_between(next, to.step) + 1
    if to == from or song.has_time(limb, from, to) {
      rounding_loses_no_time(song, song.travel_ns(limb, from.piece, to.piece), steps)
    } else {
      prove leaves_time(song, sticking.limbs, limb, from, to)
      rounding_loses_no_time(song, song.drummer.double_ns(limb), steps)
    }
  }
}

proof fn rounding_loses_no_time(song: Song, ns: Int, steps: Int) {
  require steps >= 0 and ns * song.steps_per_minute() <= steps * 60_000_000_000
  claim ns <= steps * step_micros(song) * 1000
}
