import random
import ./drummer { Drummer }
import ./helpers { Tangle, bar_of, phrase, rock_beat, scattered, swung, with_grip, with_speeds }
import ./kit { Piece, Spot }
import ./layouts { Layout }
import ./model
import ./planner
import ./review

// A foot doubles at 150 bpm. It recovers in 135 ms, and 15,000 / 135 is 111.1.
expect find(bar_of(90, [(:kick, "xx")])) == TopTempo { tempo: 150, hopeless: 0 }
expect find(bar_of(90, [(:kick, "x..............x")])).tempo == 150
expect find(bar_of(90, [(:kick, "xx.............x")])).tempo == 111
expect find(bar_of(90, [(:kick, "xx.xx")])).tempo == 150

// A double is on one piece. It's 40 cm from the snare to the high tom, which takes 166 ms.
expect find(bar_of(90, [(:ride, "x.".repeat(8)), (:snare, "....xx")])).tempo == 180

expect find(bar_of(90, [(:ride, "x.".repeat(8)), (:snare, "....x"), (:high_tom, ".....x")])).tempo
  == 90

// Each hand has two steps to recover in, and 30,000 / 110 is 272.7. With four hits, each has a
// double.
expect find(bar_of(90, [(:snare, "xxxxx")])).tempo == 272
expect find(bar_of(90, [(:snare, "xxxx")])).tempo == max_tempo
expect find(bar_of(90, [(:snare, "x...x...")])).tempo == max_tempo

// At 75, a double has a quarter of an eighth or three quarters. An eighth itself doesn't change.
expect find(swung(bar_of(90, [(:kick, ".xx")]), 75)).tempo == 75
expect find(swung(bar_of(90, [(:kick, "x..............x")]), 75)).tempo == 75
expect find(swung(bar_of(90, [(:kick, "xx")]), 75)).tempo == 225
expect find(swung(bar_of(90, [(:kick, "x.".repeat(8))]), 75)).tempo == 222

// At 60 and 120 bpm, a run's gaps are 150 ms and 100, so each short one is a double's.
expect find(swung(bar_of(90, [(:kick, "x".repeat(16))]), 60)).tempo == 120

test "the rock beat goes as fast as each drummer's foot can double" {
  (skill, tempo) = each((body.Skill.beginner, 95), (:gigging, 150), (:virtuoso, 190))
  expect find(Song { ..rock_beat(120), drummer: Drummer(skill) }).tempo == tempo
}

test "right, right, left makes a roll faster only if it fits the loop" {
  var song = bar_of(120, [(:snare, "x".repeat(16))])
  song.drummer = with_speeds(song.drummer, :left_hand, 60, 60)
  expect find(song).tempo == 136
  expect find(Song { ..song, pattern: song.pattern.with_meter(:three_four) }).tempo == 180
}

test "an endless run goes at exactly My own's run speed" {
  var song = bar_of(90, [(:kick, "xxxxxxxxxxxxxxxx")])
  for run in 40..=250 {
    song.drummer = with_speeds(song.drummer, :right_foot, run, 250)
    expect find(song).tempo == run
  }
}

test "the grip doesn't change it" (tangle: Tangle) {
  song = tangle.song(12)
  expect find(with_grip(song, :open_handed)) == find(with_grip(song, :crossed))
}

test "a third hit at once is counted apart" {
  song = bar_of(90, [(:crash, "x"), (:hi_hat, "x"), (:snare, "x"), (:kick, "xx")])
  expect find(song) == TopTempo { tempo: 150, hopeless: 1 }
}

test "a lesser hit that could stand in doesn't raise the top tempo" {
  song = bar_of(75, [(:ride, "x"), (:hi_hat, "x"), (:snare, "x"), (:crash, "...............x")])
  expect find(song) == TopTempo { tempo: 74, hopeless: 1 }
  check_against_search(song)
}

test "a hit's limb can be forced by the hit after it" {
  rows: List<(Piece, Str)> = [
    (:floor_tom, "...x...x"), (:ride, "......x..x"), (:hi_hat, "..........x"),
  ]
  check_against_model(Song { ..bar_of(90, rows), kit: Layout.stadium.kit() })
}

test "a loop can be too hard at the lowest tempo" {
  var song = Song { ..bar_of(90, [(:kick, "x"), (:hat_pedal, ".x")]), drummer: Drummer(:beginner) }
  song.kit.spots[Int(Piece.hat_pedal)] = Spot { x: 60, y: -30 }
  expect find(song) == TopTempo { tempo: none, hopeless: 0 }
}

fn check_against_model(song: Song) {
  top = find(song)
  attempted = model.attempted(song)
  expect top.hopeless == song.pattern.hits.size - attempted.size
  limit = top.tempo else min_tempo - 1
  for tempo in tempos_to_try(song, limit) {
    expect model.can_play(Song { ..song, tempo }, attempted) == (tempo <= limit)
  }
}

fn tempos_to_try(song: Song, limit: Int) -> List<Tempo> {
  [song.tempo, limit, limit + 1].filter_map(number => Tempo.of(number))
}

test "some sticking plays it all at the top tempo, and none does beyond" (tangle: Tangle) {
  check_against_model(tangle.song(10))
}

// Above the top tempo, a hit that was set aside may stand in for one that there's no time for. So
// this looks at which hits are silent, and not just at how many.
fn check_against_search(song: Song) {
  top = find(song)
  attempted = model.attempted(song)
  limit = top.tempo else min_tempo - 1
  for tempo in tempos_to_try(song, limit) {
    sticking = planner.work_out(Song { ..song, tempo })
    expect attempted.all(hit => sticking.limbs.has(hit)) == (tempo <= limit)
    if tempo <= limit { expect sticking.silent_hits().size == top.hopeless }

    late = review.findings(sticking).filter(it => it.trouble is :no_time(_)).map(it => it.hit)
    expect late.is_empty() == (tempo <= limit)
    expect attempted.all(hit => sticking.limbs.has(hit) or late.has(hit))
  }
}

test "the search plays it all up to the top tempo, and not beyond" (tangle: Tangle) {
  check_against_search(tangle.song(12))
}

test "that holds for whole loops too" {
  for seed in 0..60 {
    song = scattered(seed, 4 + seed % 12, 60 + seed * 3)
    for swing in [50, 51 + seed % 25] { check_against_search(swung(song, swing)) }
  }
}

test "that holds for long rolls with gaps in them, whoever plays" {
  set_time_limit(120s)
  for seed in 0..150 {
    var rng = random.new(seed), song = scattered(seed, seed % 3, 40 + seed * 13 % 261)
    song.drummer = helpers.some_drummer(edit rng)
    song.kit.has_double_pedal = seed % 2 == 0
    for step in 0..32 {
      for piece in [Piece.snare, :kick] {
        if rng.chance(0.65) { song.pattern.set(Hit { step, piece }, :normal) }
      }
    }

    for swing in [50, 51 + seed % 25] { check_against_search(swung(song, swing)) }
  }
}

test "that holds on kits that have been dragged about" {
  pair = each(Pair.hands, :feet)
  for seed in 0..500 {
    check_against_model(phrase(seed, pair, 10))
    check_against_search(phrase(seed, pair, 10))
  }
}

// These loops are too long to try every sticking, so this asks `can_share`.
test "no silent hit of a long loop could be added by sharing out the others afresh" {
  set_time_limit(120s)
  for seed in 0..60 {
    song = scattered(seed, 40, 60 + seed * 7 % 240)
    sticking = planner.work_out(song)
    for hit in sticking.silent_hits() {
      played = sticking.limbs.keys().filter(it => it.piece.pair() == hit.piece.pair())
      expect not can_share(song, hit.piece.pair(), [hit] + played)
    }
  }
}
