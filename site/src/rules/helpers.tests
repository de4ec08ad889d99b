import random
import ./body { Limb, Pair, Skill }
import ./drummer { Drummer, Grip, Speeds }
import ./kit { Kit, Piece, Spot }
import ./layouts { Layout }
import ./model
import ./pattern { Bars, Force, Hit, Meter, Pattern, Step }
import ./placing
import ./planner
import ./point
import ./review
import ./song { Song, Swing, Tempo }
import ./sticking { Sticking, Stroke }

// One bar of 4/4 on the standard kit.
pub fn bar_of(tempo: Tempo, rows: [(Piece, Str)]) -> Song {
  var written = Pattern(:four_four, 1)
  for (piece, tab) in rows { written.write_row(piece, tab) }
  Song { pattern: written, kit: Layout.standard.kit(), tempo }
}

pub fn rock_beat(tempo: Tempo) -> Song {
  bar_of(tempo, [
    (:hi_hat, "x.x.x.x.x.x.x.x."), (:snare, "....x.......x..."), (:kick, "x......xx.x....."),
  ])
}

pub fn swung(song: Song, swing: Swing) -> Song { Song { ..song, swing } }

// One hit on each of the first four steps, each for a different limb.
pub fn walk(swing: Swing) -> Song {
  swung(bar_of(60, [(:kick, "x"), (:snare, ".x"), (:hi_hat, "..x"), (:hat_pedal, "...x")]), swing)
}

pub fn with_grip(song: Song, grip: Grip) -> Song {
  Song { ..song, drummer: Drummer { ..song.drummer, grip } }
}

pub fn at(step: Step, piece: Piece) -> Hit { Hit { step, piece } }

pub fn strokes_of(sticking: Sticking) -> List<Stroke> {
  sticking.limbs.map((hit, limb) => Stroke { hit, limb })
}

pub fn by_hand(strokes: [Stroke]) -> List<Stroke> { strokes.filter(it => it.limb.pair == :hands) }

pub fn stretches_in(song: Song, strokes: [Stroke]) -> List<Stroke> {
  strokes.filter(it => model.is_stretched(song, it))
}

// More hits come first, then more important ones, then those on the beat, and then those that
// aren't standing in for another.
pub fn worth(song: Song, attempted: [Hit], hits: [Hit]) -> (Int, Int, Int, Int) {
  meter = song.pattern.meter
  on_beat = hits.count(hit => hit.step % meter.steps_per_bar % meter.steps_per_beat == 0)
  (hits.size, hits.sum(hit => hit.piece.importance), on_beat, hits.count(hit => attempted.has(hit)))
}

// A row as the drummer plays it, with a "!" for each silent hit.
pub fn played(song: Song, piece: Piece) -> Text {
  sticking = planner.work_out(song)
  var row = ""
  for step in 0..song.pattern.length() {
    unplayed = if song.pattern.hits.has(at(step, piece)) { "!" } else { "." }
    row.add(sticking.limbs.get(at(step, piece))?.side.letter else unplayed)
  }

  row
}

// What's amber or silent.
pub fn troubles(song: Song) -> List<review.Trouble> {
  review.findings(planner.work_out(song)).map(finding => finding.trouble)
}

// A song whose hits are bunched, so that they compete for limbs. The bunch is on either side of the
// seam unless it has a `center`, and up to two strays fall anywhere in the loop.
pub data Tangle {
  hits: List<(Offset, Piece, Force)>,
  center: Step?,
  spacing: Spacing,
  strays: List<Hit>,
  layout: Layout,
  moves: List<(Piece, Spot)>,
  has_double_pedal: Bool,
  meter: Meter,
  bars: Bars,
  tempo: Tempo,
  swing: Swing,
  drummer: Drummer,
}

pub type Offset = Int where -3 <= it <= 3
pub type Spacing = Int where 1 <= it <= 2

pub fn Tangle.song(self, most_hits: Int) -> Song {
  var written = Pattern(@meter, @bars)
  for (offset, piece, force) in @hits[..min(@hits.size, most_hits)] {
    step = (@center else 0) + offset * @spacing
    written.set(at(step.floor_mod(written.length()), piece), force)
  }

  for stray in @strays[..min(@strays.size, 2)] {
    if written.hits.size == most_hits { break }
    written.set(at(stray.step % written.length(), stray.piece), :normal)
  }

  var moved = Kit { ..@layout.kit(), has_double_pedal: @has_double_pedal }
  for (piece, spot) in @moves[..min(@moves.size, 2)] { moved.spots[Int(piece)] = spot }
  Song { pattern: written, kit: moved, tempo: @tempo, swing: @swing, drummer: @drummer }
}

// A few hits for one pair of limbs, on a kit that has been dragged about. Where a Tangle leans
// toward extremes, this is spread evenly, and its hits take up from two steps to the whole loop.
pub fn phrase(seed: Int, pair: Pair, most_hits: Int) -> Song {
  var rng = random.new(seed)
  var written = Pattern(pick(edit rng, Meter.all), 1 + rng.below(2))
  playable = Piece.all.filter(piece => piece.pair() == pair)
  pieces = rng.sample(playable, 1 + rng.below(playable.size))
  start = rng.below(written.length())
  width = pick(edit rng, [2, 4, 6, 9, 12, written.length()])
  for _ in 0..most_hits {
    step = (start + rng.below(width)) % written.length()
    written.set(at(step, pick(edit rng, pieces)), pick(edit rng, Force.all))
  }

  Song {
    pattern: written,
    kit: dragged_kit(edit rng),
    tempo: 40 + rng.below(261),
    drummer: some_drummer(edit rng),
    swing: some_swing(edit rng),
  }
}

// A busy row on a piece that's a stretch for one hand, with a few other hits for hands and feet.
// The tempo is one at which the other hand can just about keep up, or not quite.
pub fn far_timekeeping(seed: Int, most_others: Int) -> Song {
  var rng = random.new(seed), song = phrase(seed, :hands, 1 + seed % most_others)
  if rng.chance(0.5) { song.kit = pick(edit rng, Layout.all).kit() }
  var rows = List<(Piece, Limb)>()
  for piece in Piece.all.filter(it => it.pair() == :hands) {
    for limb in [Limb.left_hand, :right_hand] {
      far = Stroke { hit: at(0, piece), limb: limb.partner() }
      if model.reaches(song, far.limb, piece) and model.is_stretched(song, far) {
        rows.push((piece, limb))
      }
    }
  }

  if rows.is_empty() { return song }
  (piece, hand) = pick(edit rng, rows)
  song.tempo = (song.drummer.speeds(hand).run * (55 + rng.below(45)) / 100).clamp(40, 300)
  chance = pick(edit rng, [0.5, 0.8, 1.0])
  for step in 0..song.pattern.length() {
    if rng.chance(chance) { song.pattern.set(at(step, piece), :normal) }
    if rng.chance(0.2) { song.pattern.set(at(step, :kick), :normal) }
  }

  song
}

// Half of these are straight.
pub fn some_swing(edit rng: random.Rng) -> Swing {
  if rng.chance(0.5) { 50 } else { 51 + rng.below(25) }
}

// Half of these are ready-made, and the others have four unequal limbs.
pub fn some_drummer(edit rng: random.Rng) -> Drummer {
  var chosen = Drummer { ..Drummer(pick(edit rng, Skill.all)), grip: pick(edit rng, Grip.all) }
  if rng.chance(0.5) { return chosen }
  for limb in Limb.all {
    run = 40 + rng.below(211)
    chosen = with_speeds(chosen, limb, run, run + rng.below(251 - run))
  }

  chosen
}

// My own, with one limb's speeds changed.
pub fn with_speeds(start: Drummer, limb: Limb, run: Int, double: Int) -> Drummer {
  start.with_speeds(limb, Speeds { run, double })
}

pub fn dragged_kit(edit rng: random.Rng) -> Kit {
  var setup = Kit { ..pick(edit rng, Layout.all).kit(), has_double_pedal: rng.chance(0.5) }
  for _ in 0..rng.below(12) {
    to = Spot { x: rng.below(201) - 100, y: -rng.below(111) }
    placing.move(edit setup, pick(edit rng, Piece.all), point.at(to))
  }

  setup
}

pub fn pick<T: Copy>(edit rng: random.Rng, choices: [T]) -> T { choices[rng.below(choices.size)] }

// Two bars in which each cell has this chance of a hit.
pub fn scattered(seed: Int, percent: Int, tempo: Tempo) -> Song {
  var rng = random.new(seed), written = Pattern(:four_four, 2)
  for step in 0..32 {
    for piece in Piece.all {
      if rng.below(100) < percent { written.set(at(step, piece), :normal) }
    }
  }

  Song { pattern: written, kit: Layout.standard.kit(), tempo }
}
