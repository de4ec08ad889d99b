// Why a gap that's short of a limb's full time is a double's, and why a silent hit stays silent.
part of sticking

// No trip takes less time than staying on one piece.
proof fn full_gaps_are_longer(song: Song, limb: Limb, from: Hit, to: Hit) {
  require from.piece == to.piece and not song.has_time(limb, from, to)

  claim every a: Hit {
    every b: Hit {
      if song.has_time(limb, a, b) {
        song.slices_between(a.step, b.step) > song.slices_between(from.step, to.step)
      }
    }
  }

  prove song.travel_ns(limb, from.piece, to.piece) == song.drummer.recovery_ns(limb)
}

proof fn short_gap_is_double(sticking: Sticking, limb: Limb, from: Hit, to: Hit) {
  spec song = sticking.song

  require sticking.limbs.get(from) == limb and sticking.limbs.get(to) == limb and from != to
  require not song.has_time(limb, from, to)

  claim is_double_of(sticking, limb, from, to, song.slices_between(from.step, to.step))

  spec (gap, lap) = (song.slices_between(from.step, to.step), song.pattern.length() * 50)
  prove leaves_time(song, sticking.limbs, limb, from, to)
  full_gaps_are_longer(song, limb, from, to)
  prove every third, owner in sticking.limbs {
    if owner == limb and third != from and third != to {
      2 * gap < (start_of(song, third.step) - start_of(song, from.step)).floor_mod(lap) < lap - gap
    }
  } by {
    prove song.slices_between(third.step, from.step) > gap
    prove song.slices_between(to.step, third.step) > gap
    prove leaves_time(song, sticking.limbs, limb, from, third)
    prove song.slices_between(from.step, third.step) > gap
      or song.slices_between(third.step, to.step) > gap
  }
}

proof fn room_only_shrinks(before: Sticking, after: Sticking, hit: Hit) {
  require identical(before.song, after.song)
  require every other, owner in before.limbs { after.limbs.get(other) == owner }

  claim if before.is_settled(hit) { after.is_settled(hit) }

  prove every limb: Limb {
    if after.has_room(hit, limb) { before.has_room(hit, limb) }
  } by {
    prove every other, _ in before.limbs {
      (if after.can_double(limb, hit, other) { before.can_double(limb, hit, other) })
        and (if after.can_double(limb, other, hit) { before.can_double(limb, other, hit) })
    }
  }
}
