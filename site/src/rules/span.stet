// What a pair of limbs has played so far in a loop, as far as it limits what they can play next.
import ./body { Limb, Pair }
import ./doubles
import ./ease { Gaps }
import ./kit { Piece }
import ./pattern { Hit, Step }
import ./song { Song, ns_per_minute }
import ./sticking { Stroke }

// A limb's first and latest hits. The first matters since the loop has to lead back to it. The
// flags say `doubles.is_needed` of its first gap and its latest, since two such gaps can't be
// neighbors. `gaps` is kept only by `extend_at_ease`.
pub data Span {
  first: Hit,
  latest: Hit,
  start_needs_double: Bool = false,
  end_needs_double: Bool = false,
  gaps: Gaps = :empty,
}

// The left limb's, and then the right's.
pub type Spans = [Span?; 2]

// Adds a stroke. Returns false if its limb can't get there, or on to its first hit again.
pub fn extend(edit spans: Spans, song: Song, stroke: Stroke) -> Bool {
  Stroke { hit, limb } = stroke
  var next = Span { first: hit, latest: hit }
  if spans[Int(limb.side)] is some(span) {
    next.first = span.first
    next.end_needs_double = doubles.is_needed(song, limb, span.latest, hit)
    next.start_needs_double = if span.first == span.latest {
      next.end_needs_double
    } else {
      span.start_needs_double
    }

    if next.end_needs_double
        and (span.end_needs_double or not song.has_double_time(limb, span.latest, hit)) {
      return false
    }

    if doubles.is_needed(song, limb, hit, span.first) {
      if next.end_needs_double or next.start_needs_double { return false }
      if not song.has_double_time(limb, hit, span.first) { return false }
    }
  }

  spans[Int(limb.side)] = next
  true
}

// The same, but it also returns false if that leaves one of the limb's strokes rushed.
pub fn extend_at_ease(edit spans: Spans, song: Song, stroke: Stroke) -> Bool {
  Stroke { hit, limb } = stroke
  before = spans[Int(limb.side)] else return extend(edit spans, song, stroke)
  gap = ease.gap(song, limb, before.latest, hit) else return false
  gaps = before.gaps.followed_by(gap) else return false
  if not extend(edit spans, song, stroke) { return false }
  if edit spans[Int(limb.side)] is some(span) { span.gaps = gaps }
  true
}

// Whether a limb that's been at ease so far can get back to its first hit with nothing rushed.
pub fn Span.closes_at_ease(self, song: Song, limb: Limb) -> Bool {
  seam = ease.gap(song, limb, @latest, @first) else return false
  @gaps.can_close(seam)
}

// A position sums up spans in one number, which is the quickest key for a Map. It's made of digits,
// each below its own count, so two positions get one number only if every digit agrees.
const end_count = (pattern.max_steps + 1) * kit.piece_count * 2
const limb_count = end_count * end_count * ease.position_count
type EndPosition = Int where 0 <= it < end_count
pub type LimbPosition = Int where 0 <= it < limb_count

// The steps from one end of a span to that edge of what's been played.
type Distance = Int where 0 <= it <= pattern.max_steps

// The pair's position when `step` comes. Gaps of `horizon` steps or more are all alike.
pub fn position(spans: Spans, step: Int, horizon: Int) -> Int {
  joined(position_of(spans[0], step, horizon), position_of(spans[1], step, horizon))
}

pub fn joined(left: LimbPosition, right: LimbPosition) -> Int {
  claim result / limb_count == left and result % limb_count == right

  left * limb_count + right
}

// One limb's position. It's 0 only if the limb hasn't played, since a span's start is at a distance
// of 1 at least.
pub fn position_of(span: Span?, step: Int, horizon: Int) -> LimbPosition {
  Span { first, latest, start_needs_double, end_needs_double, gaps } = span else return 0
  start = position_of_end(first.step + 1, first.piece, start_needs_double, horizon)
  end = position_of_end(step - latest.step, latest.piece, end_needs_double, horizon)
  (start * end_count + end) * ease.position_count + gaps.position()
}

fn position_of_end(distance: Int, piece: Piece, needs_double: Bool, horizon: Int) -> EndPosition {
  counted: Distance = min(distance, horizon)
  (counted * kit.piece_count + Int(piece)) * 2
    + (if needs_double and distance < horizon { 1 } else { 0 })
}

// A time that's enough for any trip between the pieces that the pair plays.
pub fn longest_trip_ns(song: Song, pair: Pair) -> Int {
  used = Piece.all.filter(
    piece => piece.pair() == pair and song.pattern.hits.any((hit, _) => hit.piece == piece)
  )
  var longest_ns = 0
  for side in body.Side.all {
    for from in used {
      for to in used {
        longest_ns = max(longest_ns, song.travel_ns(body.limb_on(pair, side), from, to))
      }
    }
  }

  longest_ns
}

// The fewest steps that are enough for a trip, wherever in the loop they start.
pub fn steps_for(song: Song, trip_ns: Int) -> Int {
  song.steps_to_last((trip_ns * song.slices_per_minute()).ceil_div(ns_per_minute))
}
