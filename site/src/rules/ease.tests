// Sparing a stretch, and the search for a sticking with nothing amber.
import random
import ./body { Skill }
import ./drummer { Drummer, Grip }
import ./helpers {
  Tangle, at, bar_of, by_hand, far_timekeeping, phrase, played, stretches_in, strokes_of, swung,
  troubles, with_grip, with_speeds,
}
import ./kit { Piece }
import ./layouts { Layout }
import ./model
import ./pattern
import ./planner
import ./review
import ./song { Song, Tempo }
import ./sticking { Stroke }
import ./top_tempo

const sixteenths = "xxxxxxxxxxxxxxxx"

fn ride_and_backbeat(tempo: Tempo) -> Song {
  swung(bar_of(tempo, [(:ride, sixteenths), (:snare, "....x.......x...")]), 62)
}

fn ride_and_crash(tempo: Tempo) -> Song { bar_of(tempo, [(:ride, sixteenths), (:crash, "x")]) }

test "one hand keeps a swung ride, and the other the backbeat" {
  (tempo, skill, grip, layout, on_ride, on_snare) = each(
    (90, Skill.gigging, Grip.open_handed, Layout.standard, "R", "L"),
    (96, :gigging, :open_handed, :standard, "R", "L"),
    (114, :gigging, :open_handed, :standard, "R", "L"),
    (116, :gigging, :open_handed, :standard, "R", "L"),
    (96, :gigging, :crossed, :standard, "R", "L"),
    (96, :gigging, :open_handed, :left_handed, "L", "R"),
    (66, :beginner, :open_handed, :standard, "R", "L"),
  )
  drummer = Drummer { ..Drummer(skill), grip }
  song = Song { ..ride_and_backbeat(tempo), kit: layout.kit(), drummer }
  expect played(song, :ride) == on_ride.repeat(16)
  expect played(song, :snare) == "....{on_snare}...".repeat(2) and troubles(song) == []
  if skill == :gigging { expect top_tempo.find(song).tempo == 136 }
}

test "the right hand keeps the ride under a crash" {
  (tempo, skill) = each((110, Skill.gigging), (117, :gigging), (144, :virtuoso))
  song = Song { ..ride_and_crash(tempo), drummer: Drummer(skill) }
  expect played(song, :ride) == "R".repeat(16) and played(song, :crash).starts_with("L")
  expect troubles(song) == []
}

test "the right hand keeps the ride beside one snare" {
  tab = each("xxxx", "x.xx").repeat(4)
  song = bar_of(110, [(:ride, tab), (:snare, "........x")])
  expect played(song, :ride) == tab.replace("x", "R") and troubles(song) == []
}

test "the left hand keeps the Stadium kit's hi-hat, with either grip" {
  open = Song {
    ..bar_of(110, [(:hi_hat, sixteenths), (:snare, "........x")]),
    kit: Layout.stadium.kit(),
  }

  for song in [with_grip(open, :crossed), open] {
    expect played(song, :hi_hat) == "L".repeat(16) and troubles(song) == []
  }
}

test "the right hand keeps the ride up to a fill" {
  var song = Song { ..bar_of(110, []), pattern: pattern.Pattern(:four_four, 2) }
  song.pattern.write_row(:ride, "x".repeat(27))
  song.pattern.write_row(:snare, "........x...............x...xxxx")
  expect played(song, :ride) == "R".repeat(27) + "....." and troubles(song) == []
}

test "a hit that no tempo can save and a rushed foot don't cost the hands their ease" {
  song = bar_of(110, [
    (:ride, sixteenths),
    (:snare, "........x"),
    (:hi_hat, "........x"),
    (:kick, "xxx"),
  ])
  found = review.findings(planner.work_out(song))
  expect played(song, :ride) == "R".repeat(16) and top_tempo.find(song).tempo == 111
  expect found.map(it => it.hit) == [at(1, :kick), at(2, :kick), at(8, :hi_hat)]
  expect found[..2].all(it => it.trouble is :rushed(_)) and found[2].is_silent()
}

test "where amber can't be avoided, the hands take turns and stretch" {
  (song, row, rushes) = each(
    (ride_and_backbeat(117), "LRLRRRLRLRLRRRLR", 2),
    (ride_and_crash(118), "RRRLRLRLRLRLRLRR", 4),
  )
  expect played(song, :ride) == row
  expect troubles(song).count(it => it is :stretched(_)) == 6
  expect troubles(song).count(it => it is :rushed(_)) == rushes
}

test "where there's no stretch, the hands take turns" {
  song = bar_of(100, [(:hi_hat, sixteenths), (:snare, "....x.......x...")])
  expect played(song, :hi_hat) == "RLRLLLRLRLRLLLRL"
  expect played(bar_of(120, [(:snare, sixteenths)]), :snare) == "RL".repeat(8)
}

test "if the hands could play a beat with nothing amber, they play it all with no stretch" {
  set_time_limit(120s)
  var compared = 0
  for seed in 0..3000 {
    song = far_timekeeping(seed, 6)
    easy = model.easy_stickings(song).first() else continue
    strokes = by_hand(strokes_of(planner.work_out(song)))
    expect Set.of(strokes.map(it => it.hit)) == Set.of(easy.map(it => it.hit))
    expect strokes.all(it => not model.is_stretched(song, it))
    compared += 1
  }

  expect compared > 600
}

test "the right hand keeps the ride beside one snare in 7/8 and in triplets too" {
  (meter, tempo, snare, top) =
    each((pattern.Meter.seven_eight, 110, "........x", 136), (:triplets, 150, "......x", 181))
  var song = Song { ..bar_of(tempo, []), pattern: pattern.Pattern(meter, 1) }
  song.pattern.write_row(:ride, sixteenths)
  song.pattern.write_row(:snare, snare)
  expect played(song, :ride) == "R".repeat(meter.steps_per_bar)
  expect played(song, :snare).starts_with(snare.replace("x", "L"))
  expect troubles(song) == [] and top_tempo.find(song).tempo == top
}

test "a sticking changes only from one with a stretch, to the least work with nothing amber" {
  set_time_limit(120s)
  var changed = 0, unavoidable = 0
  for seed in 0..3000 {
    song = far_timekeeping(seed, 6)
    (usual, _) = planner.usual_sticking(song)
    (found, easy) = (by_hand(strokes_of(planner.work_out(song))), model.easy_stickings(song))
    has_stretch = not stretches_in(song, usual).is_empty()
    if has_stretch and not easy.is_empty() {
      expect is_least_of(song, found, easy)
      changed += 1
    } else {
      expect usual.all(it => found.has(it))
      if has_stretch { unavoidable += 1 }
    }
  }

  expect changed > 200 and unavoidable > 200
}

fn is_least_of(song: Song, strokes: [Stroke], ways: [List<Stroke>]) -> Bool {
  ways.any(it => Set.of(it) == Set.of(strokes))
    and model.effort(song, strokes) == ways.map(it => model.effort(song, it)).min()
}

// Returns false if there's no sticking with nothing amber.
fn check_easy_sticking(song: Song) -> Bool {
  (found, easy) = (planner.easy_sticking(song), model.easy_stickings(song))
  expect (found is none) == easy.is_empty()
  strokes = found else return false
  expect is_least_of(song, strokes, easy)
  true
}

// A figure whose notes are just far enough apart for a hand's run, or just too close. If the hand's
// double is no faster, a gap can then suit a run and not a double, which is rushed a little sooner.
fn borderline(seed: Int) -> Song {
  var rng = random.new(seed), song = phrase(seed, :hands, seed % 3)
  spacing = helpers.pick(edit rng, [1, 1, 2, 3, 5])
  song.tempo = min(300, spacing * (60 + rng.below(100)))
  song.swing = helpers.pick(edit rng, [50, 50, 51, song.swing])
  for hand in [Limb.left_hand, :right_hand] {
    speed =
      song.steps_per_minute() * 250 / (spacing * helpers.pick(edit rng, [853, 853, 900, 1800]))
    run = speed.clamp(40, 250)
    song.drummer = with_speeds(song.drummer, hand, run, helpers.pick(edit rng, [run, run, 250]))
  }

  // A move between these takes no time, but it isn't a double.
  song.kit.spots[Int(Piece.crash)] = song.kit.spot(:ride)
  pieces = helpers.pick(edit rng, [[Piece.snare, :snare], [:ride, :ride], [:ride, :crash]])
  start = rng.below(song.pattern.length())
  for offset in 0..min(song.pattern.length(), 9 * spacing) by spacing {
    hit = at((start + offset) % song.pattern.length(), helpers.pick(edit rng, pieces))
    if rng.chance(0.7) { song.pattern.set(hit, :normal) }
  }

  song
}

test "the search for a sticking with nothing amber finds the least work, whenever there is one" {
  set_time_limit(120s)
  is_borderline = each(false, true)
  var found = 0
  for seed in 0..4000 {
    song = if is_borderline { borderline(seed) } else { phrase(seed, :hands, 9) }
    if check_easy_sticking(song) { found += 1 }
  }

  expect 500 < found < 3500
}

// The gaps are 251.8 ms and 249.8, and the hand needs 214.3. That's over 85% of each, and under
// 86%.
test "the shorter of two such gaps is a double's, and so is rushed" {
  (swing, is_easy) = each((50, true), (51, false))
  var song = swung(bar_of(299, []), swing)
  song.pattern = pattern.Pattern(:four_four, 2)
  song.pattern.write_row(:ride, "x....x....x")
  song.drummer = with_speeds(song.drummer, :right_hand, 70, 70)
  expect check_easy_sticking(song) == is_easy
}

test "it finds that for bunched hits too" (tangle: Tangle) {
  _ = check_easy_sticking(tangle.song(8))
}

test "sparing a stretch doesn't make an ordinary beat dense" {
  song = swung(bar_of(96, [(:ride, "x".repeat(16)), (:snare, "....x.......x")]), 62)
  (usual, tries) = planner.usual_sticking(song)
  expect tries <= 16_000 and not stretches_in(song, usual).is_empty()
  expect planner.work_out_within(song, tries)?.limbs == planner.work_out(song).limbs
}
