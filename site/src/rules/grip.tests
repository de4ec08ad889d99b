// How the hands share a beat with the Crossed grip.
import random
import ./body { Limb }
import ./drummer { Grip }
import ./helpers {
  at, bar_of, phrase, played, rock_beat, stretches_in, strokes_of, swung, troubles, with_grip,
  with_speeds, worth,
}
import ./kit { Piece }
import ./layouts { Layout }
import ./least_work { check_least_work }
import ./model
import ./pattern
import ./planner
import ./song { Song }
import ./sticking { Stroke }

test "with a crossed grip, the hand on the kick's side keeps time unless that's a stretch" {
  (layout, hat, snare) =
    each((Layout.standard, "R", "L"), (:left_handed, "L", "R"), (:stadium, "L", "R"))
  song = with_grip(Song { ..rock_beat(each(40, 120, 200)), kit: layout.kit() }, :crossed)
  expect played(song, :hi_hat) == "{hat}.".repeat(8)
  expect played(song, :snare) == "....{snare}.......{snare}..."
}

// A hand is rushed in a run from 118 bpm, and in a double from 154.
test "it shares the hi-hat only where it would be rushed, and then the hands take turns" {
  (tempo, tab, row) = each(
    (117, "xxxx", "RRRR"),
    (118, "xxxx", "RLRL"),
    (150, "xxxx", "RLRL"),
    (150, "xxx.", "RLR."),
    (153, "xx..", "RR.."),
    (154, "xx..", "RL.."),
  )
  expect played(with_grip(bar_of(tempo, [(:hi_hat, tab.repeat(4))]), :crossed), :hi_hat)
    == row.repeat(4)
}

test "it stays on the hi-hat over a tom, but not if the other hand would have to stretch" {
  (piece, row) = each((Piece.floor_tom, "R.R.R.R."), (:ride, "R.R.L.R."))
  song = with_grip(bar_of(60, [(:hi_hat, "x.x.x.x."), (piece, "....x")]), :crossed)
  expect played(song, :hi_hat) == row + ".".repeat(8)
}

// At 66, the short gap is 98.1 ms at 104 bpm and 97.1 at 105. A hand's double takes 83.3.
test "a crossed hand keeps a swung hi-hat, and a foot its kicks, until their doubles are rushed" {
  for (tempo, row) in [(104, "RR"), (105, "RL")] {
    song = swung(with_grip(bar_of(tempo, [(:hi_hat, "x".repeat(16))]), :crossed), 66)
    expect played(song, :hi_hat) == row.repeat(8)
  }

  var song = swung(bar_of(80, [(:kick, ".xxx")]), 66)
  song.kit.has_double_pedal = true
  expect played(song, :kick).starts_with(".RRR")
}

test "with swing, it leaves the hi-hat to the other hand rather than make that stretch to the ride" {
  (tempo, swing, hat, ride) = each(
    (90, 50, "xxxx".repeat(4), "x...".repeat(4)),
    (90, 66, "xxxx".repeat(4), "x...".repeat(4)),
    (80, 66, "xxxx".repeat(4), "x...".repeat(4)),
    (100, 58, "xxxx".repeat(4), "x...".repeat(4)),
    (110, 54, "xxxx".repeat(4), "x...".repeat(4)),
    (121, 60, "xxx.............", "..x............."),
  )
  song = swung(with_grip(bar_of(tempo, [(:hi_hat, hat), (:ride, ride)]), :crossed), swing)
  expect played(song, :ride) == ride.replace("x", "R")
  expect played(song, :hi_hat) == hat.replace("x", "L") and troubles(song) == []
}

test "it goes back to the hi-hat once it's clear of the ride" {
  var song = Song {
    ..swung(with_grip(bar_of(90, []), :crossed), 66),
    pattern: pattern.Pattern(:four_four, 2),
  }

  song.pattern.write_row(:hi_hat, "x".repeat(16) + "x.".repeat(8))
  song.pattern.write_row(:ride, "x...".repeat(4))
  expect played(song, :ride).starts_with("R...".repeat(4))
  expect played(song, :hi_hat).ends_with("R.".repeat(7) + "L.")
  expect troubles(song) == troubles(with_grip(song, :open_handed))
}

// The least strain has two stretches, and Open-handed takes one of them and a rush.
test "with no swing either, it takes no more stretches than Open-handed" {
  var song = Song { ..bar_of(72, []), kit: Layout.left_handed.kit() }
  song.pattern = song.pattern.with_meter(:seven_eight)
  song.pattern.write_row(:ride, "...xxx")
  song.pattern.write_row(:hi_hat, "......x")
  song.drummer = with_speeds(with_speeds(song.drummer, :left_hand, 43, 43), :right_hand, 84, 84)
  expect outcome(song, :crossed) == outcome(song, :open_handed)
    and check_least_work(with_grip(song, :crossed))
}

test "with swing, it keeps the hi-hat over a backbeat" {
  song = swung(
    with_grip(bar_of(90, [(:hi_hat, "x.".repeat(8)), (:snare, "....x.......x")]), :crossed),
    66,
  )
  expect played(song, :hi_hat) == "R.".repeat(8) and played(song, :snare) == "....L.......L..."
  expect troubles(song) == []
}

test "a roll beside a crossed hi-hat is hand to hand too, even if doubles would be easier" {
  var song = with_grip(bar_of(115, [(:hi_hat, "x"), (:snare, "....xxxxxxxx")]), :crossed)
  for hand in [Limb.left_hand, :right_hand] {
    song.drummer = with_speeds(song.drummer, hand, 60, 250)
  }

  expect played(song, :snare) == "....RLRLRLRL...." and played(song, :hi_hat).starts_with("R")
}

// A quick double within a roll counts as a rush here, as README.md says, so it's the model's strain
// that has to be none as well.
test "if that hand can have every hi-hat with no rush and no stretch, it does" {
  set_time_limit(120s)
  var compared = 0
  for seed in 0..3000 {
    var song = with_grip(phrase(seed, :hands, 5), :crossed)
    for step in [seed % 12, seed / 12 % 12] { song.pattern.set(at(step, :hi_hat), :normal) }
    ways = model.stickings(song, model.attempted(song))
    if not ways.any(it => keeps_time_at_ease(song, it) and model.effort(song, it).0 == 0) {
      continue
    }

    expect keeps_time_at_ease(song, strokes_of(planner.work_out(song)))
    compared += 1
  }

  expect compared > 500
}

fn keeps_time_at_ease(song: Song, strokes: [Stroke]) -> Bool {
  strokes.any(it => it.hit.piece == :hi_hat) and strokes.all(it => {
    (it.hit.piece != :hi_hat or model.leads(song, it.limb))
      and not model.is_rushed(song, strokes, it)
      and not model.is_stretched(song, it)
  })
}

// A busy hi-hat with a few other hits, at a tempo where one hand can nearly play it all.
fn busy_hi_hat(seed: Int) -> Song {
  var rng = random.new(seed), song = phrase(seed, :hands, 1 + seed % 8)
  if rng.chance(0.5) { song.kit = Layout.standard.kit() }
  song.tempo = (song.drummer.speeds(:left_hand).run * (50 + rng.below(70)) / 100).clamp(40, 300)
  chance = helpers.pick(edit rng, [0.3, 0.7, 1.0])
  for step in 0..song.pattern.length() {
    if rng.chance(chance) { song.pattern.set(at(step, :hi_hat), :normal) }
  }

  song
}

// What's played, and how many stretches that takes.
fn outcome(song: Song, grip: Grip) -> ((Int, Int, Int, Int), Int) {
  sticking = planner.work_out(with_grip(song, grip))
  stretches = stretches_in(song, strokes_of(sticking)).size
  (worth(song, model.attempted(song), sticking.limbs.keys()), stretches)
}

test "Crossed never takes more stretches than Open-handed, unless it plays more for them" {
  set_time_limit(120s)
  var with_stretches = 0
  for seed in 0..1000 {
    song = busy_hi_hat(seed)
    (played_open, open_stretches) = outcome(song, :open_handed)
    (played_crossed, stretches) = outcome(song, :crossed)
    expect stretches <= open_stretches or played_crossed > played_open
    if stretches > 0 { with_stretches += 1 }
  }

  expect with_stretches > 50
}
