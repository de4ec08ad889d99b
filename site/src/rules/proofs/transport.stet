// Why a limb that's keeping up with a sticking goes on doing so.
part of transport

// The limb's latest stroke is the one that it has among these, or else nothing has changed.
spec fn is_noted(
  before: Transport,
  after: Transport,
  song: Song,
  made: [Stroke],
  at_ns: Int,
  limb: Limb,
) -> Bool {
  if any it in made { it.limb == limb } {
    every it in made {
      it.limb != limb
        or after.recent.get(limb)
          == Recent { earlier: before.recent.get(limb)?.latest, latest: Struck(song, it, at_ns) }
    }
  } else {
    after.recent.get(limb) == before.recent.get(limb)
  }
}

proof fn keeps_up(
  before: Transport,
  after: Transport,
  sticking: Sticking,
  made: [Stroke],
  is_slow_motion: Bool,
  limb: Limb,
) {
  spec (song, lasts) = (sticking.song, after.next_at - before.next_at)
  spec (step, at_ns) = (before.step_in(song), before.next_ns(song, is_slow_motion))

  require is_noted(before, after, song, made, at_ns, limb)
  require every it in made {
    it.hit.step == step and sticking.limbs.get(it.hit) == it.limb
  }

  require lasts == step_micros(song) * slowdown(is_slow_motion)
  require after.next_step == (step + 1) % song.pattern.length()

  spec has_rejoined = any it in made {
    it.limb == limb and before.is_rested_for(Struck(song, it, at_ns))
  }

  claim if before.is_keeping_up(sticking, limb) or has_rejoined {
    after.is_keeping_up(sticking, limb)
  }

  if made.first_where(it => it.limb == limb) is some(stroke) {
    // The sticking leaves time to get from this hit to each of the limb's others.
    recent = Recent {
      earlier: before.recent.get(limb)?.latest,
      latest: Struck(song, stroke, at_ns),
    }

    if before.is_keeping_up(sticking, limb) { strikes_in_time(before, sticking, stroke, at_ns) }
    if before.is_keeping_up(sticking, limb) or has_rejoined {
      lead = after.next_at * 1000 - at_ns
      joins_after_striking(sticking, limb, stroke.hit, recent, lead, after.next_step)
    }
  } else {
    if before.recent.get(limb) is some(recent) {
      // A limb that rests gains at least a step's time, as each of its hits comes a step nearer.
      lead = before.next_at * 1000 - recent.latest.at_ns
      joins_after_resting(sticking, limb, recent, lead, step, lasts)
    }
  }
}

// A limb that's keeping up makes its next stroke, either with its full time or to end a double.
proof fn strikes_in_time(transport: Transport, sticking: Sticking, stroke: Stroke, at_ns: Int) {
  spec (song, limb) = (sticking.song, stroke.limb)
  spec next = Struck(song, stroke, at_ns)

  require sticking.limbs.get(stroke.hit) == limb and stroke.hit.step == transport.step_in(song)
  require transport.is_keeping_up(sticking, limb)
  require at_ns >= transport.next_at * 1000 + late_ns(song, stroke.hit.step)

  claim transport.can_make(next)
  claim if transport.recent.get(limb) is some(recent) and not has_full_time(recent.latest, next) {
    next.at_ns - recent.latest.at_ns < song.drummer.recovery_ns(limb)
      and has_time_after(sticking, limb, stroke.hit)
  }

  if transport.recent.get(limb) is some(recent) {
    first_of_its_hits(sticking, stroke, recent, transport.next_at * 1000 - recent.latest.at_ns)
  }
}

proof fn first_of_its_hits(sticking: Sticking, stroke: Stroke, recent: Recent, lead: Int) {
  spec (song, limb, hit) = (sticking.song, stroke.limb, stroke.hit)
  spec arrival = how_it_arrived(recent, song.drummer.recovery_ns(limb))
  spec (target, time) = (song.kit.target(limb, hit.piece), lead + late_ns(song, hit.step))

  require sticking.limbs.get(hit) == limb and can_join(sticking, limb, recent, lead, hit.step)

  claim arrival.0 or arrival.1
  claim time >= trip_ns(song.drummer, limb, recent.latest.spot, target)
    or (arrival.0
      and hit.piece == recent.latest.piece
      and target == recent.latest.spot
      and time >= song.drummer.double_ns(limb)
      and has_time_after(sticking, limb, hit))
}

proof fn joins_after_resting(
  sticking: Sticking,
  limb: Limb,
  recent: Recent,
  lead: Int,
  step: Step,
  lasts: Int,
) {
  spec length = sticking.song.pattern.length()

  require step < length and lasts >= step_micros(sticking.song)

  claim if can_join(sticking, limb, recent, lead, step) {
    can_join(sticking, limb, recent, lead + lasts * 1000, (step + 1) % length)
  }
}

proof fn joins_after_striking(
  sticking: Sticking,
  limb: Limb,
  from: Hit,
  recent: Recent,
  lead: Int,
  next: Step,
) {
  spec song = sticking.song
  spec arrival = how_it_arrived(recent, song.drummer.recovery_ns(limb))
  spec (is_rested, has_doubled) = (arrival.0, arrival.1)

  require sticking.limbs.get(from) == limb
  require lead >= step_micros(song) * 1000 - late_ns(song, from.step)
  require next == (from.step + 1) % song.pattern.length()
  require recent.latest.piece == from.piece
    and recent.latest.spot == song.kit.target(limb, from.piece)
  require is_rested or (has_doubled and has_time_after(sticking, limb, from))

  claim can_join(sticking, limb, recent, lead, next)

  prove every to, owner in sticking.limbs {
    time = lead + ns_until(song, next, to.step)
    if owner == limb {
      time >= song.travel_ns(limb, from.piece, to.piece)
        or (is_rested
          and to.piece == from.piece
          and time >= song.drummer.double_ns(limb)
          and has_time_after(sticking, limb, to))
    }
  } by {
    slices = (song.steps_between(next, to.step) + 1) * slices_per_step
      + song.lateness(to.step)
      - song.lateness(from.step)
    if to == from or song.has_time(limb, from, to) {
      rounding_loses_no_time(song, song.travel_ns(limb, from.piece, to.piece), slices)
    } else {
      prove leaves_time(song, sticking.limbs, limb, from, to)
      rounding_loses_no_time(song, song.drummer.double_ns(limb), slices)
    }
  }
}

proof fn rounding_loses_no_time(song: Song, ns: Int, slices: Int) {
  require slices >= 0 and ns * song.slices_per_minute() <= slices * 60_000_000_000
  claim ns <= slices * step_micros(song) * 20
}
