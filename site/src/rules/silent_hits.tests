// Which hits are left out when they can't all be played.
import ./body { Pair }
import ./drummer { Drummer }
import ./helpers { Tangle, at, bar_of, phrase, played, worth }
import ./model
import ./planner
import ./song { Song }

test "of three hits at once, the least important is left out" {
  song = bar_of(60, [(:crash, "x"), (:hi_hat, "x"), (:snare, "x")])
  expect planner.work_out(song).silent_hits() == [at(0, :hi_hat)]
}

test "a foot that can't keep up drops the hits between the beats, unless the other can help" {
  var song = bar_of(160, [(:kick, "xxxxxxxxxxxxxxxx")])
  expect played(song, :kick) == "R!R!R!R!R!R!R!R!"
  song.kit.has_double_pedal = true
  expect played(song, :kick) == "RLRLRLRLRLRLRLRL"
}

test "a pickup that's too close to the next downbeat is silent" {
  expect played(bar_of(150, [(:kick, "x..............x")]), :kick) == "R..............R"
  expect played(bar_of(151, [(:kick, "x..............x")]), :kick) == "R..............!"
}

test "when time is short a tom goes before a crash, even if it's on the beat and less work" {
  song = bar_of(140, [(:crash, "..xx"), (:high_tom, "....x"), (:snare, ".x..x")])
  expect planner.work_out(song).silent_hits() == [at(4, :high_tom)]
}

test "among equals a hit off the beat goes, even if that leaves more work" {
  var song = bar_of(240, [(:snare, ".x........x"), (:floor_tom, "x.x......xx")])
  song.pattern = song.pattern.with_meter(:three_four)
  song.drummer = Drummer(:beginner)
  expect planner.work_out(song).silent_hits().count(hit => hit.step % 4 == 0) == 0
}

// It's 91 cm from the high tom to the floor tom, and 60 from the snare. Neither fits in a step.
test "when time is short, a lesser hit of a chord is played if that saves another" {
  song = bar_of(110, [(:snare, "x"), (:high_tom, "x"), (:floor_tom, "xx")])
  expect planner.work_out(song).silent_hits() == [at(0, :high_tom)]
}

fn check_number_played(song: Song) {
  attempted = model.attempted(song)
  ways = model.stickings(song, song.pattern.hits.keys(), may_skip: true)
  most = ways.map(strokes => worth(song, attempted, strokes.map(stroke => stroke.hit))).max()
  expect most == worth(song, attempted, planner.work_out(song).limbs.keys())
}

test "it plays as many hits as trying every sticking does" (tangle: Tangle) {
  check_number_played(tangle.song(8))
}

test "it plays as many on kits that have been dragged about" {
  set_time_limit(120s)
  pair = each(Pair.hands, :feet)
  for seed in 0..1000 { check_number_played(phrase(seed, pair, 8)) }
}
