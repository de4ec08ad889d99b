import ./grooves { Groove }
import ./helpers { Tangle }

test "a song reads back from its code" (tangle: Tangle, groove: Groove) {
  for song in [tangle.song(20), Song { ..tangle.song(0), pattern: groove.pattern() }] {
    expect parse(write(song)) == song
  }
}

const waltz = "90~three_four~1~X...o...x..."
  + "_............".repeat(8)
  + "~-54.-84_66.-76_-62.-44_-17.-82_15.-85_-1.-45_58.-30_24.-55_-38.-45~double~beginner"

test "a code that has been shared still means the same song" {
  song = parse(waltz) else panic("the code wasn't read")
  expect (song.tempo, song.skill, song.kit.has_double_pedal) == (90, :beginner, true)
  expect song.pattern.row(:crash) == "X...o...x..."
  expect song.kit.spot(:ride) == Spot { x: 66, y: -76 }
}

test "a damaged code is refused" {
  (part, damaged) = each(
    ("90~", "0~"),
    ("~1~", "~9~"),
    ("X", "é"),
    ("66.", "966."),
    ("_-38.-45", ""),
    ("~double", "_1.1~double"),
  )
  expect parse(waltz.replace(part, damaged)) is none
}

test "a code that's cut short is refused" {
  for size in 0..waltz.size { expect parse(waltz[..size]) is none }
}
