import ./body { Skill }
import ./drummer { Drummer, Grip }
import ./helpers { at, bar_of, crossed, far_timekeeping, played, strokes_of, swung, troubles }
import ./layouts { Layout }
import ./planner
import ./review
import ./song { Song, Tempo }
import ./top_tempo
import ./model
import ./pattern

const sixteenths = "xxxxxxxxxxxxxxxx"

fn ride_and_backbeat(tempo: Tempo) -> Song {
  swung(bar_of(tempo, [(:ride, sixteenths), (:snare, "....x.......x...")]), 62)
}

fn ride_and_crash(tempo: Tempo) -> Song { bar_of(tempo, [(:ride, sixteenths), (:crash, "x")]) }

test "one hand keeps a swung ride, and the other the backbeat" {
  (tempo, skill, grip, layout, on_ride, on_snare) = each(
    (90, Skill.gigging, Grip.open_handed, Layout.standard, "R", "L"),
    (96, :gigging, :open_handed, :standard, "R", "L"),
    (114, :gigging, :open_handed, :standard, "R", "L"),
    (116, :gigging, :open_handed, :standard, "R", "L"),
    (96, :gigging, :crossed, :standard, "R", "L"),
    (96, :gigging, :open_handed, :left_handed, "L", "R"),
    (66, :beginner, :open_handed, :standard, "R", "L"),
  )
  player = Drummer { ..Drummer(skill), grip }
  song = Song { ..ride_and_backbeat(tempo), kit: layout.kit(), drummer: player }
  expect played(song, :ride) == on_ride.repeat(16)
  expect played(song, :snare) == "....{on_snare}...".repeat(2) and troubles(song) == []
  if skill == :gigging { expect top_tempo.find(song).tempo == 136 }
}

test "the right hand keeps the ride under a crash" {
  (tempo, skill) = each((110, Skill.gigging), (117, :gigging), (144, :virtuoso))
  song = Song { ..ride_and_crash(tempo), drummer: Drummer(skill) }
  expect played(song, :ride) == "R".repeat(16) and played(song, :crash).starts_with("L")
  expect troubles(song) == []
}

test "the right hand keeps the ride beside one snare" {
  tab = each("xxxx", "x.xx").repeat(4)
  song = bar_of(110, [(:ride, tab), (:snare, "........x")])
  expect played(song, :ride) == tab.replace("x", "R") and troubles(song) == []
}

test "the left hand keeps the Stadium kit's hi-hat, with either grip" {
  open = Song {
    ..bar_of(110, [(:hi_hat, sixteenths), (:snare, "........x")]),
    kit: Layout.stadium.kit(),
  }

  for song in [crossed(open), open] {
    expect played(song, :hi_hat) == "L".repeat(16) and troubles(song) == []
  }
}

test "the right hand keeps the ride up to a fill" {
  var song = Song { ..bar_of(110, []), pattern: pattern.Pattern(:four_four, 2) }
  song.pattern.write_row(:ride, "x".repeat(27))
  song.pattern.write_row(:snare, "........x...............x...xxxx")
  expect played(song, :ride) == "R".repeat(27) + "....." and troubles(song) == []
}

test "a hit that no tempo can save and a rushed foot don't cost the hands their ease" {
  song = bar_of(110, [
    (:ride, sixteenths),
    (:snare, "........x"),
    (:hi_hat, "........x"),
    (:kick, "xxx"),
  ])
  found = review.findings(planner.work_out(song))
  expect played(song, :ride) == "R".repeat(16) and top_tempo.find(song).tempo == 111
  expect found.map(it => it.hit) == [at(1, :kick), at(2, :kick), at(8, :hi_hat)]
  expect found[..2].all(it => it.trouble is :rushed(_)) and found[2].is_silent()
}

test "where amber can't be avoided, the hands take turns and stretch" {
  (song, row, rushes) = each(
    (ride_and_backbeat(117), "LRLRRRLRLRLRRRLR", 2),
    (ride_and_crash(118), "RRRLRLRLRLRLRLRR", 4),
  )
  expect played(song, :ride) == row
  expect troubles(song).count(it => it is :stretched(_)) == 6
  expect troubles(song).count(it => it is :rushed(_)) == rushes
}

test "where there's no stretch, the hands take turns" {
  song = bar_of(100, [(:hi_hat, sixteenths), (:snare, "....x.......x...")])
  expect played(song, :hi_hat) == "RLRLLLRLRLRLLLRL"
  expect played(bar_of(120, [(:snare, sixteenths)]), :snare) == "RL".repeat(8)
}

test "if the hands could play a beat with nothing amber, they play it all with no stretch" {
  set_time_limit(120s)
  var compared = 0
  for seed in 0..3000 {
    song = far_timekeeping(seed, 6)
    easy = model.easy_stickings(song).first() else continue
    strokes = strokes_of(planner.work_out(song)).filter(it => it.limb.pair == :hands)
    expect Set.of(strokes.map(it => it.hit)) == Set.of(easy.map(it => it.hit))
    expect strokes.all(it => not model.is_stretched(song, it))
    compared += 1
  }

  expect compared > 600
}

test "the right hand keeps the ride beside one snare in 7/8 and in triplets too" {
  (meter, tempo, snare, top) =
    each((pattern.Meter.seven_eight, 110, "........x", 136), (:triplets, 150, "......x", 181))
  var song = Song { ..bar_of(tempo, []), pattern: pattern.Pattern(meter, 1) }
  song.pattern.write_row(:ride, sixteenths)
  song.pattern.write_row(:snare, snare)
  expect played(song, :ride) == "R".repeat(meter.steps_per_bar)
  expect played(song, :snare).starts_with(snare.replace("x", "L"))
  expect troubles(song) == [] and top_tempo.find(song).tempo == top
}
