import ./body { Limb }
import ./grooves { Groove }
import ./helpers { Tangle, at }

test "a song reads back from its code" (tangle: Tangle, groove: Groove) {
  for song in [tangle.song(20), Song { ..tangle.song(0), pattern: groove.pattern() }] {
    expect parse(write(song)) == song
  }
}

const waltz = "90~three_four~1~X...o...x..."
  + "_............".repeat(8)
  + "~-54.-84_66.-76_-62.-44_-17.-82_15.-85_-1.-45_58.-30_24.-55_-38.-45~double~beginner"

test "a code that has been shared still means the same song" {
  song = parse(waltz) else panic("the code wasn't read")
  expect (song.tempo, song.drummer, song.kit.has_double_pedal) == (90, Drummer(:beginner), true)
  expect song.pattern.row(:crash) == "X...o...x..."
  expect [0, 4].filter_map(step => song.pattern.hits.get(at(step, :crash))) == [:accent, :ghost]
  expect song.kit.spot(:ride) == Spot { x: 66, y: -76 }
}

test "a code has a swing only if it isn't 50, so older codes open straight" {
  (timing, swing) = each(("90~", 50), ("90_51~", 51), ("90_75~", 75))
  song = parse(waltz.replace("90~", timing)) else panic("the code wasn't read")
  expect (song.tempo, song.swing) == (90, swing)
}

// A code uses the names and the order of cases, so a round trip wouldn't notice a change to those.
test "each meter, skill and pedal keeps its word" {
  (counting, steps, meter) = each(
    ("four_four~2", 32, Meter.four_four),
    ("triplets~2", 24, :triplets),
    ("three_four~1", 12, :three_four),
    ("seven_eight~1", 14, :seven_eight),
  )
  (word, skill) = each(("beginner", Skill.beginner), ("gigging", :gigging), ("virtuoso", :virtuoso))
  rows = List.filled(9, ".".repeat(steps)).join("_")
  spots = "-125.-118" + "_125.18".repeat(8)
  song = parse("{each(40, 300)}~{counting}~{rows}~{spots}~single~{word}")
    else panic("the code wasn't read")
  expect (song.pattern.meter, song.drummer, song.kit.has_double_pedal)
    == (meter, Drummer(skill), false)
}

test "each piece keeps its place in a code" {
  rows = List.filled_by(9, index => ".".repeat(index) + "x" + ".".repeat(11 - index)).join("_")
  spots = List.filled_by(9, index => "{index}.-50").join("_")
  song = parse("90~triplets~1~{rows}~{spots}~single~gigging") else panic("the code wasn't read")
  pieces: List<Piece> = [
    :crash, :ride, :hi_hat, :high_tom, :mid_tom, :snare, :floor_tom, :kick, :hat_pedal,
  ]
  for index, piece in pieces {
    expect song.pattern.hits.get(at(index, piece)) == :normal and song.kit.spot(piece).x == index
  }
}

const own_waltz = waltz.replace("~beginner", "~40.50_60.70_80.90_100.250_virtuoso~crossed~own")

test "each of My own's figures keeps its place in a code, whoever is playing" {
  (word, skill) = each(("own", none), ("gigging", some(Skill.gigging)))
  song = parse(own_waltz.replace("own", word)) else panic("the code wasn't read")
  own = song.drummer.as_own()
  speeds = [Limb.left_hand, :right_hand, :left_foot, :right_foot].map(limb => own.speeds(limb))
  expect speeds.map(it => "{it.run} {it.double}") == ["40 50", "60 70", "80 90", "100 250"]
  expect own.pace() == :virtuoso and song.drummer.skill() == skill and own.grip == :crossed
}

test "figures that are damaged or missing are refused" {
  (part, damaged) = each(
    ("40.50", "39.50"),
    ("40.50", "50.40"),
    ("250", "251"),
    ("_80.90", ""),
    ("_80.90", "_80.90_x"),
    ("_virtuoso", "_own"),
    ("crossed", "crossed~crossed"),
    ("~40.50_60.70_80.90_100.250_virtuoso", ""),
  )
  expect parse(own_waltz.replace(part, damaged)) is none
}

test "a damaged code is refused" {
  (part, damaged) = each(
    ("90~", "0~"),
    ("90~", "90_49~"),
    ("90~", "90_76~"),
    ("90~", "90_~"),
    ("90~", "90_66_66~"),
    ("~1~", "~9~"),
    ("X", "é"),
    ("66.", "966."),
    ("_-38.-45", ""),
    ("~double", "_1.1~double"),
  )
  expect parse(waltz.replace(part, damaged)) is none
}

test "a code that's cut short is refused" {
  code =
    each(waltz, own_waltz, own_waltz.replace("~own", "~gigging"), waltz.replace("90~", "90_66~"))
  expect parse(code) is not none
  for size in 0..code.size { expect parse(code[..size]) is none }
}
