// A slow, plain drummer for the tests to compare with. It has its own copy of each rule and figure,
// and calls none of the code that it checks, so don't merge the two.
import ./body { Limb, Skill }
import ./drummer { Drummer }
import ./kit { Piece, Spot }
import ./pattern { Hit }
import ./song { Song }
import ./sticking { Stroke }

fn is_hand(limb: Limb) -> Bool { limb is :left_hand | :right_hand }

fn is_left(limb: Limb) -> Bool { limb is :left_hand | :left_foot }

fn distance(a: Spot, b: Spot) -> Int {
  F64((a.x - b.x).pow(2) + (a.y - b.y).pow(2)).sqrt().floor().to_int_clamped()
}

// Where a limb strikes a piece.
pub fn place(song: Song, limb: Limb, piece: Piece) -> Spot {
  spot = song.kit.spots[Int(piece)]
  is_across = is_left(limb) != (spot.x < 0)
  if piece == :kick and song.kit.has_double_pedal and is_across {
    return Spot { x: -spot.x, y: spot.y }
  }

  spot
}

// How far the middle of a piece is beyond a limb at full stretch.
fn beyond_reach(song: Song, limb: Limb, piece: Piece) -> Int {
  (root, length) = if is_hand(limb) { (19, 94) } else { (10, 66) }
  from = Spot { x: if is_left(limb) { -root } else { root }, y: 0 }
  distance(from, place(song, limb, piece)) - length
}

pub fn reaches(song: Song, limb: Limb, piece: Piece) -> Bool {
  if is_hand(limb) == (piece is :kick | :hat_pedal) { return false }
  if not is_hand(limb) and is_left(limb) != (place(song, limb, piece).x < 0) { return false }
  beyond_reach(song, limb, piece) <= piece.radius
}

// Milliseconds to recover, and for each meter.
table pace(skill: Skill, is_a_hand: Bool) -> (Int, Int) {
  :beginner | true  => (160, 210)
  :beginner | false => (210, 900)
  :gigging  | true  => (110, 140)
  :gigging  | false => (135, 600)
  :virtuoso | true  => (85, 95)
  :virtuoso | false => (105, 400)
}

// An exact time, which is `ms / per` milliseconds.
pub data Time { ms: Int, per: Int }

pub fn Time.is_within(self, ms: Int, per: Int) -> Bool { @ms * per <= ms * @per }

table double_speed(skill: Skill, is_a_hand: Bool) -> Int {
  :beginner | true  => 120
  :beginner | false => 95
  :gigging  | true  => 180
  :gigging  | false => 150
  :virtuoso | true  => 230
  :virtuoso | false => 190
}

fn sixteenth(bpm: Int) -> Time { Time { ms: 15_000, per: bpm } }

pub fn trip(drummer: Drummer, limb: Limb, from: Spot, to: Spot, is_double: Bool = false) -> Time {
  (skill, run, double) = match drummer.profile {
    :ready_made(skill, _) => (
      skill,
      Time { ms: pace(skill, is_hand(limb)).0, per: 1 },
      sixteenth(double_speed(skill, is_hand(limb))),
    )
    :own(figures) => {
      speeds = figures.speeds[Int(limb)]
      (figures.pace, sixteenth(speeds.run), sixteenth(speeds.double))
    }
  }

  rest = if is_double { double } else { run }
  Time { ..rest, ms: rest.ms + distance(from, to) * pace(skill, is_hand(limb)).1 / 100 * rest.per }
}

// A stroke of a performance, with its time in nanoseconds and the song as it was then.
pub data Heard { song: Song, stroke: Stroke, at: Int }

// Whether one limb could have made these strokes, after a long rest and before another.
pub fn can_perform(part: [Heard]) -> Bool {
  rest = Int.max_value()
  gaps = [rest] + List.filled_by(part.size - 1, i => part[i + 1].at - part[i].at) + [rest]
  spots = part.map(it => place(it.song, it.stroke.limb, it.stroke.hit.piece))
  for i in 1..part.size {
    is_double = part[i - 1].stroke.hit.piece == part[i].stroke.hit.piece
      and gaps[i - 1] > gaps[i]
      and gaps[i + 1] > gaps[i]
    time =
      trip(part[i].song.drummer, part[i].stroke.limb, spots[i - 1], spots[i], is_double: is_double)
    if not time.is_within(gaps[i], 1_000_000) { return false }
  }

  true
}

pub fn needs(song: Song, limb: Limb, from: Hit, to: Hit, is_double: Bool = false) -> Time {
  trip(
    song.drummer,
    limb,
    place(song, limb, from.piece),
    place(song, limb, to.piece),
    is_double: is_double,
  )
}

fn length(song: Song) -> Int { song.pattern.bars * song.pattern.meter.steps_per_bar }

pub fn steps_per_minute(song: Song) -> Int {
  song.tempo * (if song.pattern.meter == :triplets { 3 } else { 4 })
}

// How long a step lasts, as a percentage of two straight ones.
pub fn share_of(song: Song, step: Int) -> Int {
  if song.pattern.meter == :triplets { return 50 }
  if step % song.pattern.meter.steps_per_bar % 4 is 0 | 2 { song.swing } else { 100 - song.swing }
}

fn shares_per_minute(song: Song) -> Int { 50 * steps_per_minute(song) }

fn lap(song: Song) -> Int { 50 * length(song) }

// The sum of the shares of the steps from one hit up to another.
pub fn time_until(song: Song, from: Hit, to: Hit) -> Int {
  steps = (to.step - from.step).floor_mod(length(song))
  steps / 2 * 100 + (if steps % 2 == 1 { share_of(song, from.step) } else { 0 })
}

// A limb's way to one of its hits from the one before.
pub data Move { from: Hit, gap: Int, is_double: Bool }

pub fn move_to(song: Song, strokes: [Stroke], stroke: Stroke) -> Move {
  Stroke { hit, limb } = stroke
  from = last_hit(song, strokes, limb, hit)
    else return Move { from: hit, gap: lap(song), is_double: false }
  gap = time_until(song, from, hit)
  is_double = from.piece == hit.piece and strokes.all(it => {
    it.limb != limb
      or ((it.hit == from or time_until(song, it.hit, from) > gap)
        and (it.hit == hit or time_until(song, hit, it.hit) > gap))
  })

  Move { from, gap, is_double }
}

// Whether a stroke can be played as well as these others.
pub fn fits(song: Song, others: [Stroke], stroke: Stroke) -> Bool {
  if not reaches(song, stroke.limb, stroke.hit.piece) { return false }
  part = others.filter(it => it.limb == stroke.limb) + [stroke]
  part.all(it => {
    Move { from, gap, is_double } = move_to(song, part, it)
    needs(song, it.limb, from, it.hit, is_double: is_double)
      .is_within(gap * 60_000, shares_per_minute(song))
  })
}

// Every way to play all of these hits, or with `may_skip`, any of them.
pub fn stickings(song: Song, hits: [Hit], may_skip: Bool = false) -> List<List<Stroke>> {
  var found: List<List<Stroke>> = [[]]
  for hit in hits {
    var longer = List<List<Stroke>>()
    for strokes in found {
      if may_skip { longer.push(strokes) }
      for limb in Limb.all {
        stroke = Stroke { hit, limb }
        if fits(song, strokes, stroke) { longer.push(strokes + [stroke]) }
      }
    }

    found = longer
  }

  found
}

pub fn can_play(song: Song, hits: [Hit]) -> Bool { not stickings(song, hits).is_empty() }

// The order that README.md gives.
const kept_first: List<Piece> = [
  :snare, :crash, :high_tom, :mid_tom, :floor_tom, :ride, :hi_hat, :kick, :hat_pedal,
]

// The hits that aren't set aside. Each is kept if it can be played along with those that come
// before it on its step.
pub fn attempted(song: Song) -> List<Hit> {
  var hits = List<Hit>()
  for step in 0..length(song) {
    var kept = List<Hit>()
    for piece in kept_first {
      hit = Hit { step, piece }
      if song.pattern.hits.has(hit) and can_play(song, kept + [hit]) { kept.push(hit) }
    }

    hits.append(kept)
  }

  hits
}

// A limb's last hit apart from this one, up to and including its step.
fn last_hit(song: Song, strokes: [Stroke], limb: Limb, hit: Hit) -> Hit? {
  others = strokes.filter(it => it.limb == limb and it.hit != hit).map(it => it.hit)
  others.min_by(other => time_until(song, other, hit))
}

// The percentage of its time that a move takes, which for a double is rounded up.
fn percent_of(song: Song, stroke: Stroke, move: Move) -> Int {
  time = needs(song, stroke.limb, move.from, stroke.hit, is_double: move.is_double)
  (needed, given) = (100 * time.ms * shares_per_minute(song), move.gap * 60_000 * time.per)
  if move.is_double { needed.ceil_div(given) } else { needed / given }
}

pub fn is_rushed(song: Song, strokes: [Stroke], stroke: Stroke) -> Bool {
  percent_of(song, stroke, move_to(song, strokes, stroke)) > 85
}

// The distance that a limb comes for a stroke, and its hurry. In choosing a sticking, the drummer
// thinks of two hits as a double if they stand apart from the rest of their row. For hands that
// might take turns, that's as the row is written, and swing adds no time to its other gaps.
fn approach(song: Song, strokes: [Stroke], stroke: Stroke) -> (Int, Int) {
  Stroke { hit, limb } = stroke
  Move { from, gap, .. } = move_to(song, strokes, stroke)
  keeps_time = song.drummer.grip == :crossed and hit.piece == :hi_hat and leads(song, limb)
  takes_turns = is_hand(limb) and not keeps_time
  counted = Song { ..song, swing: if takes_turns { 50 } else { song.swing } }
  apart = time_until(counted, from, hit)
  is_double = from.piece == hit.piece
    and 0 < 2 * apart < lap(song)
    and song.pattern.hits.all((other, _) => {
      other.piece != hit.piece
        or other == from
        or other == hit
        or 2 * apart < time_until(counted, from, other) < lap(song) - apart
    })

  travel = distance(place(song, limb, from.piece), place(song, limb, hit.piece))
  is_in_roll = takes_turns and from != hit and from.piece == hit.piece and not is_double
  felt = if is_in_roll { min(gap, apart) } else { gap }
  (travel, percent_of(song, stroke, Move { from, gap: felt, is_double }))
}

pub fn leads(song: Song, limb: Limb) -> Bool {
  is_left(limb) == (song.kit.spots[Int(Piece.kick)].x < 0)
}

fn is_crossed(song: Song, strokes: [Stroke], stroke: Stroke) -> Bool {
  Stroke { hit, limb } = stroke
  if not is_hand(limb) { return false }
  other = last_hit(song, strokes, if is_left(limb) { :right_hand } else { :left_hand }, hit)
    else return false
  (left, right) = if is_left(limb) { (hit, other) } else { (other, hit) }
  (over, under) = if leads(song, :left_hand) { (left, right) } else { (right, left) }
  if song.drummer.grip == :crossed and over.piece == :hi_hat and under.piece == :snare {
    return false
  }

  place(song, :left_hand, left.piece).x > place(song, :right_hand, right.piece).x + 20
    and time_until(song, other, hit) * 60_000 <= 320 * shares_per_minute(song)
}

pub fn is_stretched(song: Song, stroke: Stroke) -> Bool {
  beyond_reach(song, stroke.limb, stroke.hit.piece) > 0
}

pub fn awkwardness(song: Song, strokes: [Stroke], stroke: Stroke) -> Text {
  if is_rushed(song, strokes, stroke) { return "rushed" }
  if is_crossed(song, strokes, stroke) { return "crossed" }
  if is_stretched(song, stroke) { "stretched" } else { "easy" }
}

// Whether these can all be played, with nothing amber.
pub fn is_easy(song: Song, strokes: [Stroke]) -> Bool {
  strokes.all(
    it => reaches(song, it.limb, it.hit.piece) and awkwardness(song, strokes, it) == "easy"
  )
}

// Every way for the hands to play all that they attempt, with nothing amber.
pub fn easy_stickings(song: Song) -> List<List<Stroke>> {
  var found: List<List<Stroke>> = [[]]
  for hit in attempted(song).filter(it => it.piece is not :kick | :hat_pedal) {
    choices = [Limb.left_hand, :right_hand]
      .map(limb => Stroke { hit, limb })
      .filter(stroke => not is_stretched(song, stroke))
    found = found.flat_map(strokes => {
      choices
        .filter(next => strokes.all(it => it.limb != next.limb or it.hit.step != hit.step))
        .map(next => strokes + [next])
    })
  }

  found.filter(strokes => is_easy(song, strokes))
}

// The stickings that the rules for a roll leave to the hands, or none if they don't apply.
pub fn roll_stickings(song: Song) -> List<List<Stroke>>? {
  hits = attempted(song).filter(hit => hit.piece is not :kick | :hat_pedal)
  first = try hits.first()
  if hits.any(hit => hit.piece != first.piece) { return none }

  (left, right) = (Limb.left_hand, Limb.right_hand)
  for (hand, other) in [(left, right), (right, left)] {
    alone = hits.map(hit => Stroke { hit, limb: hand })
    if beyond_reach(song, other, first.piece) > 0 and is_easy(song, alone) { return [alone] }
  }

  is_even = hits.size % 2 == 0
    and hits.all(hit => { (hit.step - first.step) * hits.size % length(song) == 0 })

  are_equal = song.drummer.profile is not :own(_)
    or song.drummer.figures()?.speeds[0] == song.drummer.figures()?.speeds[1]
  if not (is_even and are_equal) { return none }
  playable = [[left, left], [right, right], [left, right], [right, left]]
    .map(hands => List.filled_by(hits.size, i => Stroke { hit: hits[i], limb: hands[i % 2] }))
    .filter(strokes => strokes[..2].all(it => fits(song, strokes.filter(other => other != it), it)))
  if playable.is_empty() { none } else { playable }
}

// What a drummer minds about a sticking, from most to least. One whose hands cross minds their
// strain, and then the hi-hats that go to the other hand. Last comes the work.
pub fn effort(song: Song, strokes: [Stroke]) -> (Int, Int, Int) {
  leader = if leads(song, :left_hand) { Limb.left_hand } else { :right_hand }
  if song.drummer.grip == :open_handed
      or song.pattern.hits.all((hit, _) => hit.piece != :hi_hat)
      or beyond_reach(song, leader, :hi_hat) > 0 {
    return (
      0,
      0,
      work(Song { ..song, drummer: Drummer { profile: song.drummer.profile } }, strokes),
    )
  }

  strain = strokes.filter(it => is_hand(it.limb)).sum(it => {
    percent = approach(song, strokes, it).1
    (if percent > 85 { percent * percent / 7225 } else { 0 })
      + (if is_stretched(song, it) { 1 } else { 0 })
  })

  (strain, strokes.count(it => it.hit.piece == :hi_hat and it.limb != leader), work(song, strokes))
}

// All the work in one loop of a sticking, in centimeters of travel.
fn work(song: Song, strokes: [Stroke]) -> Int {
  crossed_steps = Set.of(strokes.filter(it => is_crossed(song, strokes, it)).map(it => it.hit.step))
  var total = 200 * crossed_steps.size
  for stroke in strokes {
    Stroke { hit, limb } = stroke
    (travel, percent) = approach(song, strokes, stroke)
    x = place(song, limb, hit.piece).x
    total += travel + percent * percent / 40 + max(0, if is_left(limb) { x } else { -x }) / 3
    if percent > 85 { total += 150 }
    if is_stretched(song, stroke) { total += 150 }

    if leads(song, limb) != (hit.step % 2 == 0) { total += 3 }
    if hit.piece == :kick and not leads(song, limb) { total += 250 }
  }

  total
}
