import random
import ./body { Limb, Skill }
import ./drummer { Drummer }
import ./helpers {
  at, bar_of, by_hand, dragged_kit, pick, played, some_drummer, some_swing, strokes_of, swung,
  troubles, with_speeds,
}
import ./kit { Piece }
import ./layouts { Layout }
import ./model
import ./pattern { Meter, Pattern }
import ./planner
import ./song { Song, Tempo }
import ./top_tempo

fn roll_on(piece: Piece, tempo: Tempo, skill: Skill = :gigging) -> Song {
  Song { ..bar_of(tempo, [(piece, "x".repeat(16))]), drummer: Drummer(skill) }
}

test "the right hand has a roll on the ride until it would be rushed, and then they take turns" {
  (tempo, hands, stretches) = each(
    (86, "RR", 0),
    (90, "RR", 0),
    (97, "RR", 0),
    (105, "RR", 0),
    (117, "RR", 0),
    (118, "RL", 8),
  )
  song = roll_on(:ride, tempo)
  expect played(song, :ride) == hands.repeat(8)
  expect troubles(song) == List.filled(stretches, :stretched(:left_hand))
  expect top_tempo.find(song).tempo == 272
}

test "an easy roll has nothing amber, on any piece and for any drummer" {
  (piece, tempo, skill, layout, hands) = each(
    (Piece.crash, 90, Skill.gigging, Layout.standard, "LL"),
    (:hi_hat, 90, :gigging, :stadium, "LL"),
    (:ride, 64, :beginner, :standard, "RR"),
    (:ride, 120, :virtuoso, :standard, "RR"),
    (:snare, 90, :gigging, :standard, "RL"),
  )
  song = Song { ..roll_on(piece, tempo, skill: skill), kit: layout.kit() }
  expect played(song, piece) == hands.repeat(8) and troubles(song) == []
}

test "a slow roll on the hi-hat isn't lopsided" {
  row = played(roll_on(:hi_hat, 40, skill: :virtuoso), :hi_hat)
  expect ["RL", "LR", "LL", "RR"].any(hands => row == hands.repeat(8))
}

// The hands have one piece, with a hit on every step, on every few or on any. The feet play too.
fn some_roll(seed: Int) -> Song {
  var rng = random.new(seed)
  var written = Pattern(pick(edit rng, Meter.all), 1 + rng.below(2))
  piece = pick(edit rng, Piece.all.filter(it => it.pair() == :hands))
  (spacing, chance) = pick(edit rng, [(1, 1.0), (1, 1.0), (2, 1.0), (3, 1.0), (1, 0.8), (1, 0.4)])
  for step in rng.below(spacing)..written.length() by spacing {
    if rng.chance(chance) { written.set(at(step, piece), :normal) }
    if rng.chance(0.2) { written.set(at(step, :kick), :normal) }
  }

  var drummer = some_drummer(edit rng)
  if drummer.skill() is none and rng.chance(0.5) {
    drummer = drummer.with_speeds(:left_hand, drummer.speeds(:right_hand))
  }

  Song {
    pattern: written,
    kit: dragged_kit(edit rng),
    tempo: 40 + rng.below(pick(edit rng, [100, 261])),
    drummer,
    swing: some_swing(edit rng),
  }
}

test "any roll takes no needless stretch, and equal hands play an even one in turns or by one" {
  set_time_limit(120s)
  var compared = 0
  for seed in 0..4000 {
    song = some_roll(seed)
    allowed = model.roll_stickings(song) else continue
    strokes = by_hand(strokes_of(planner.work_out(song)))
    expect allowed.has(strokes.sorted_by(it => it.hit.step))
    compared += 1
  }

  expect compared > 1500
}

test "the hands take turns in a roll, led by the kick's side" {
  roll = bar_of(120, [(:snare, "xxxxxxxxxxxxxxxx")])
  expect played(roll, :snare) == "RLRLRLRLRLRLRLRL"
  expect played(Song { ..roll, kit: Layout.left_handed.kit() }, :snare) == "LRLRLRLRLRLRLRLR"
}

test "equal hands take turns in any even roll that they can, whatever their doubles and the swing" {
  set_time_limit(120s)
  (run, double) = each((40, 250), (60, 60), (100, 180), (136, 180), (176, 230), (250, 250))
  var song = swung(bar_of(120, []), each(50, 51, 66, 75))
  for hand in [Limb.left_hand, :right_hand] {
    song.drummer = with_speeds(song.drummer, hand, run, double)
  }

  for tab in ["xxx", "xxxx", ".xxxxx", "xxxxxxxx", "x".repeat(16), "x.".repeat(8)] {
    song.pattern.write_row(:snare, tab.pad_end(16, fill: '.'))
    for tempo in 40..=min(2 * run, 300) by 5 {
      hands = played(Song { ..song, tempo }, :snare).replace(".", "")
      is_slow_eighths = tab.has('.') and tab.size == 16 and tempo < run
      expect is_slow_eighths or not (hands.contains("RR") or hands.contains("LL") or hands.has('!'))
    }
  }
}

test "a weak hand takes every third stroke of a roll" {
  var song = bar_of(180, [(:snare, "x".repeat(16))])
  song.pattern = song.pattern.with_meter(:three_four)
  song.drummer = with_speeds(song.drummer, :left_hand, 60, 60)
  expect played(song, :snare) == "RRLRRLRRLRRL"
}

// A step is 115 ms at 130 bpm, so three strokes by one hand would be rushed.
test "the hands take turns through the seam" {
  row = played(bar_of(130, [(:floor_tom, "xx.............x")]), :floor_tom)
  expect row == "LR.............R"
}
