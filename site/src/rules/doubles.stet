// A double is two strokes in a row by one limb on one piece, where that limb's gaps just before and
// just after are both longer. It needs less time than two strokes of a run.
//
// That's `is_double`, and it decides what's rushed. The other three answer different questions, and
// each says how it differs. sticking.stet and transport.stet state the rule again in their claims.
import ./body { Limb }
import ./pattern { Hit }
import ./song { Song }

// Two of a limb's strokes in a row, with its strokes on either side.
pub data Passage { before: Hit, from: Hit, to: Hit, after: Hit }

// The passage that leads to the hit at `index` of a limb's part, which goes round in a loop.
pub fn Passage.new(part: [Hit], index: Int) -> Passage {
  Passage {
    before: part[(index - 2).floor_mod(part.size)],
    from: part[(index - 1).floor_mod(part.size)],
    to: part[index],
    after: part[(index + 1) % part.size],
  }
}

pub fn is_double(song: Song, passage: Passage) -> Bool {
  Passage { before, from, to, after } = passage
  gap = song.slices_between(from.step, to.step)
  from.piece == to.piece
    and is_allowed_beside(gap, song.slices_between(before.step, from.step))
    and is_allowed_beside(gap, song.slices_between(to.step, after.step))
}

// One side of that rule, for ease.stet, which meets a gap's neighbors one at a time.
pub fn is_allowed_beside(gap: Int, neighbor: Int) -> Bool { neighbor > gap }

// Whether a gap is short of the limb's full time, so that only a double could play it. A double
// that has its full time anyway isn't needed, and makes no difference to what can be played.
pub fn is_needed(song: Song, limb: Limb, from: Hit, to: Hit) -> Bool {
  not song.has_time(limb, from, to)
}

// Whether the remark on a silent hit calls a move a double. The passage can't be played, so its
// gaps needn't follow the rule. Only a third stroke that's short of time on the same piece makes it
// a run, since one elsewhere is a harder move, and is blamed itself.
pub fn is_blamed(song: Song, limb: Limb, passage: Passage) -> Bool {
  Passage { before, from, to, after } = passage
  has_third = (before.piece == from.piece and is_needed(song, limb, before, from))
    or (after.piece == to.piece and is_needed(song, limb, to, after))
  from.piece == to.piece and not has_third
}

// Whether a search prices a move as a double. That goes by the piece's row as it's written, whoever
// plays it: the row must have no other hit as close to these as they are to each other. A pair
// within a roll can be a double too, but it's priced at its full time, so that the hands go on
// taking turns for as long as they can.
pub fn is_priced(song: Song, from: Hit, to: Hit, is_drawn_together: Bool) -> Bool {
  if from.piece != to.piece or from == to { return false }
  gap = song.steps_between(from.step, to.step)

  // If swing has shortened this gap, it's lengthened those of as many steps on either side.
  near = if is_drawn_together { gap - 1 } else { gap }
  for offset in -near..=gap + near {
    if offset == 0 or offset == gap { continue }
    step = (from.step + offset).floor_mod(song.pattern.length())
    if song.pattern.hits.has(Hit { ..from, step }) { return false }
  }

  true
}
