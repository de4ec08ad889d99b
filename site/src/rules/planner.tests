import random
import ./body { Limb }
import ./drummer { Grip }
import ./helpers {
  Tangle, at, bar_of, crossed, far_timekeeping, phrase, played, rock_beat, scattered, strokes_of,
  swung, troubles, with_speeds,
}
import ./kit { Piece }
import ./layouts { Layout }
import ./model
import ./pattern { Hit }

expect work_out(bar_of(120, [])).limbs.size == 0

test "the hands take turns in a roll, led by the kick's side" {
  roll = bar_of(120, [(:snare, "xxxxxxxxxxxxxxxx")])
  expect played(roll, :snare) == "RLRLRLRLRLRLRLRL"
  expect played(Song { ..roll, kit: Layout.left_handed.kit() }, :snare) == "LRLRLRLRLRLRLRLR"
}

test "equal hands take turns in any even roll that they can, whatever their doubles and the swing" {
  set_time_limit(120s)
  (run, double) = each((40, 250), (60, 60), (100, 180), (136, 180), (176, 230), (250, 250))
  var song = swung(bar_of(120, []), each(50, 51, 66, 75))
  for hand in [Limb.left_hand, :right_hand] {
    song.drummer = with_speeds(song.drummer, hand, run, double)
  }

  for tab in ["xxx", "xxxx", ".xxxxx", "xxxxxxxx", "x".repeat(16), "x.".repeat(8)] {
    song.pattern.write_row(:snare, tab.pad_end(16, fill: '.'))
    for tempo in 40..=min(2 * run, 300) by 5 {
      hands = played(Song { ..song, tempo }, :snare).replace(".", "")
      is_slow_eighths = tab.has('.') and tab.size == 16 and tempo < run
      expect is_slow_eighths or not (hands.contains("RR") or hands.contains("LL") or hands.has('!'))
    }
  }
}

// At 66, the short gap is 98.1 ms at 104 bpm and 97.1 at 105. A hand's double takes 83.3.
test "a crossed hand keeps a swung hi-hat, and a foot its kicks, until their doubles are rushed" {
  for (tempo, row) in [(104, "RR"), (105, "RL")] {
    song = swung(crossed(bar_of(tempo, [(:hi_hat, "x".repeat(16))])), 66)
    expect played(song, :hi_hat) == row.repeat(8)
  }

  var song = swung(bar_of(80, [(:kick, ".xxx")]), 66)
  song.kit.has_double_pedal = true
  expect played(song, :kick).starts_with(".RRR")
}

// Seed 162 is one where the search would otherwise settle differently.
test "a beat with no hit on an e or an a has the same sticking at any swing" {
  set_time_limit(120s)
  for seed in 0..400 {
    var rng = random.new(seed), song = scattered(seed, 3 + seed % 30, 40 + seed * 7 % 261)
    song.drummer = helpers.some_drummer(edit rng)
    song.kit = helpers.dragged_kit(edit rng)
    for hit in song.pattern.hits.keys().filter(it => it.step % 2 == 1) {
      song.pattern.set(hit, none)
    }

    expect work_out(swung(song, 51 + seed % 25)).limbs == work_out(song).limbs
  }
}

test "a hand plays a double while the other keeps time" {
  song = bar_of(170, [(:ride, "x.x.x.x.x.x.x.x."), (:snare, "....xx")])
  expect played(song, :snare) == "....LL.........."
  expect played(song, :ride) == "R.R.R.R.R.R.R.R."
}

test "a weak hand takes every third stroke of a roll" {
  var song = bar_of(180, [(:snare, "x".repeat(16))])
  song.pattern = song.pattern.with_meter(:three_four)
  song.drummer = with_speeds(song.drummer, :left_hand, 60, 60)
  expect played(song, :snare) == "RRLRRLRRLRRL"
}

test "each hand keeps to its own side, so the arms don't cross" {
  on_hat = bar_of(100, [(:hi_hat, "x.x.x.x.x.x.x.x."), (:snare, "....x.......x...")])
  expect played(on_hat, :hi_hat) == "L.L.L.L.L.L.L.L."
  expect played(on_hat, :snare) == "....R.......R..."

  on_ride = bar_of(100, [(:ride, "x.x.x.x.x.x.x.x."), (:snare, "....x.......x...")])
  expect played(on_ride, :ride) == "R.R.R.R.R.R.R.R."
  expect played(on_ride, :snare) == "....L.......L..."
}

test "with a crossed grip, the hand on the kick's side keeps time unless that's a stretch" {
  (layout, hat, snare) =
    each((Layout.standard, "R", "L"), (:left_handed, "L", "R"), (:stadium, "L", "R"))
  song = crossed(Song { ..rock_beat(each(40, 120, 200)), kit: layout.kit() })
  expect played(song, :hi_hat) == "{hat}.".repeat(8)
  expect played(song, :snare) == "....{snare}.......{snare}..."
}

// A hand is rushed in a run from 118 bpm, and in a double from 154.
test "it shares the hi-hat only where it would be rushed, and then the hands take turns" {
  (tempo, tab, row) = each(
    (117, "xxxx", "RRRR"),
    (118, "xxxx", "RLRL"),
    (150, "xxxx", "RLRL"),
    (150, "xxx.", "RLR."),
    (153, "xx..", "RR.."),
    (154, "xx..", "RL.."),
  )
  expect played(crossed(bar_of(tempo, [(:hi_hat, tab.repeat(4))])), :hi_hat) == row.repeat(4)
}

test "it stays on the hi-hat over a tom, but not if the other hand would have to stretch" {
  (piece, row) = each((Piece.floor_tom, "R.R.R.R."), (:ride, "R.R.L.R."))
  song = crossed(bar_of(60, [(:hi_hat, "x.x.x.x."), (piece, "....x")]))
  expect played(song, :hi_hat) == row + ".".repeat(8)
}

test "with swing, it leaves the hi-hat to the other hand rather than make that stretch to the ride" {
  (tempo, swing, hat, ride) = each(
    (90, 50, "xxxx".repeat(4), "x...".repeat(4)),
    (90, 66, "xxxx".repeat(4), "x...".repeat(4)),
    (80, 66, "xxxx".repeat(4), "x...".repeat(4)),
    (100, 58, "xxxx".repeat(4), "x...".repeat(4)),
    (110, 54, "xxxx".repeat(4), "x...".repeat(4)),
    (121, 60, "xxx.............", "..x............."),
  )
  song = swung(crossed(bar_of(tempo, [(:hi_hat, hat), (:ride, ride)])), swing)
  expect played(song, :ride) == ride.replace("x", "R")
  expect played(song, :hi_hat) == hat.replace("x", "L") and troubles(song) == []
}

test "it goes back to the hi-hat once it's clear of the ride" {
  var song = Song { ..swung(crossed(bar_of(90, [])), 66), pattern: pattern.Pattern(:four_four, 2) }
  song.pattern.write_row(:hi_hat, "x".repeat(16) + "x.".repeat(8))
  song.pattern.write_row(:ride, "x...".repeat(4))
  expect played(song, :ride).starts_with("R...".repeat(4))
  expect played(song, :hi_hat).ends_with("R.".repeat(7) + "L.")
  expect troubles(song) == troubles(with_grip(song, :open_handed))
}

// The least strain has two stretches, and Open-handed takes one of them and a rush.
test "with no swing either, it takes no more stretches than Open-handed" {
  var song = Song { ..bar_of(72, []), kit: Layout.left_handed.kit() }
  song.pattern = song.pattern.with_meter(:seven_eight)
  song.pattern.write_row(:ride, "...xxx")
  song.pattern.write_row(:hi_hat, "......x")
  song.drummer = with_speeds(with_speeds(song.drummer, :left_hand, 43, 43), :right_hand, 84, 84)
  expect outcome(song, :crossed) == outcome(song, :open_handed) and check_effort(crossed(song))
}

test "with swing, it keeps the hi-hat over a backbeat" {
  song = swung(crossed(bar_of(90, [(:hi_hat, "x.".repeat(8)), (:snare, "....x.......x")])), 66)
  expect played(song, :hi_hat) == "R.".repeat(8) and played(song, :snare) == "....L.......L..."
  expect troubles(song) == []
}

test "a roll beside a crossed hi-hat is hand to hand too, even if doubles would be easier" {
  var song = crossed(bar_of(115, [(:hi_hat, "x"), (:snare, "....xxxxxxxx")]))
  for hand in [Limb.left_hand, :right_hand] {
    song.drummer = with_speeds(song.drummer, hand, 60, 250)
  }

  expect played(song, :snare) == "....RLRLRLRL...." and played(song, :hi_hat).starts_with("R")
}

// A quick double within a roll counts as a rush here, as README.md says, so it's the model's strain
// that has to be none as well.
test "if that hand can have every hi-hat with no rush and no stretch, it does" {
  set_time_limit(120s)
  var compared = 0
  for seed in 0..3000 {
    var song = crossed(phrase(seed, :hands, 5))
    for step in [seed % 12, seed / 12 % 12] { song.pattern.set(at(step, :hi_hat), :normal) }
    ways = model.stickings(song, model.attempted(song))
    if not ways.any(it => keeps_time_at_ease(song, it) and model.effort(song, it).0 == 0) {
      continue
    }

    expect keeps_time_at_ease(song, strokes_of(work_out(song)))
    compared += 1
  }

  expect compared > 500
}

fn keeps_time_at_ease(song: Song, strokes: [Stroke]) -> Bool {
  strokes.any(it => it.hit.piece == :hi_hat) and strokes.all(it => {
    (it.hit.piece != :hi_hat or model.leads(song, it.limb))
      and not model.is_rushed(song, strokes, it)
      and not model.is_stretched(song, it)
  })
}

// A busy hi-hat with a few other hits, at a tempo where one hand can nearly play it all.
fn busy_hi_hat(seed: Int) -> Song {
  var rng = random.new(seed), song = phrase(seed, :hands, 1 + seed % 8)
  if rng.chance(0.5) { song.kit = Layout.standard.kit() }
  song.tempo = (song.drummer.speeds(:left_hand).run * (50 + rng.below(70)) / 100).clamp(40, 300)
  chance = helpers.pick(edit rng, [0.3, 0.7, 1.0])
  for step in 0..song.pattern.length() {
    if rng.chance(chance) { song.pattern.set(at(step, :hi_hat), :normal) }
  }

  song
}

fn with_grip(song: Song, grip: Grip) -> Song {
  Song { ..song, drummer: Drummer { ..song.drummer, grip } }
}

fn stretches_in(song: Song, strokes: [Stroke]) -> List<Stroke> {
  strokes.filter(it => model.is_stretched(song, it))
}

// What's played, and how many stretches that takes.
fn outcome(song: Song, grip: Grip) -> ((Int, Int, Int, Int), Int) {
  sticking = work_out(with_grip(song, grip))
  stretches = stretches_in(song, strokes_of(sticking)).size
  (worth(song, model.attempted(song), sticking.limbs.keys()), stretches)
}

test "Crossed never takes more stretches than Open-handed, unless it plays more for them" {
  set_time_limit(120s)
  var with_stretches = 0
  for seed in 0..1000 {
    song = busy_hi_hat(seed)
    (played_open, open_stretches) = outcome(song, :open_handed)
    (played_crossed, stretches) = outcome(song, :crossed)
    expect stretches <= open_stretches or played_crossed > played_open
    if stretches > 0 { with_stretches += 1 }
  }

  expect with_stretches > 50
}

test "with time to spare, a hit goes to the hand that's nearer" {
  slow = bar_of(60, [
    (:hi_hat, "x"), (:floor_tom, "....x"), (:high_tom, "........x"), (:mid_tom, "............x"),
  ])
  expect played(slow, :hi_hat) == "L..............."
  expect played(slow, :high_tom) == "........L......."
  expect played(slow, :floor_tom) == "....R..........."
}

test "of three hits at once, the least important is left out" {
  song = bar_of(60, [(:crash, "x"), (:hi_hat, "x"), (:snare, "x")])
  expect work_out(song).silent_hits() == [at(0, :hi_hat)]
}

test "a foot that can't keep up drops the hits between the beats, unless the other can help" {
  var song = bar_of(160, [(:kick, "xxxxxxxxxxxxxxxx")])
  expect played(song, :kick) == "R!R!R!R!R!R!R!R!"
  song.kit.has_double_pedal = true
  expect played(song, :kick) == "RLRLRLRLRLRLRLRL"
}

test "the second pedal is left alone while one foot can manage" {
  var song = bar_of(90, [(:kick, "x.x...xx..x..x..")])
  song.kit.has_double_pedal = true
  expect played(song, :kick) == "R.R...RR..R..R.."
}

test "of a rushed pair of kicks, the second pedal takes the one that saves more hurry" {
  var song = bar_of(127, [(:kick, "x......xx.x.....")])
  song.kit.has_double_pedal = true
  expect played(song, :kick) == "R......RR.R....."
  song.tempo = 128
  expect played(song, :kick) == "R......RL.R....."
  expect check_effort(song)
}

// The hands that play a fill from the snare round to the floor tom, in order.
fn hands_in_fill(floor_tom: Str) -> Text {
  rows: List<(Piece, Str)> = [
    (:snare, "xxxx"),
    (:high_tom, "....xxxx"),
    (:mid_tom, "........xxxx"),
    (:floor_tom, floor_tom),
  ]
  expect check_effort(bar_of(104, rows))
  rows.map(row => played(bar_of(104, rows), row.0).replace(".", "")).join(" ")
}

test "a fill is in single strokes, unless doubles save crossing the arms at the seam" {
  set_time_limit(120s)
  expect hands_in_fill("............xxx") == "RLRL RLRL RLRL RLR"

  // Here the right hand has to end on the floor tom, while the left goes back to the snare.
  expect hands_in_fill("............xxxx") == "LLRL RLRL RLRL RRRR"
}

// A step is 115 ms at 130 bpm, so three strokes by one hand would be rushed.
test "the hands take turns through the seam" {
  row = played(bar_of(130, [(:floor_tom, "xx.............x")]), :floor_tom)
  expect row == "LR.............R"
}

test "a pickup that's too close to the next downbeat is silent" {
  expect played(bar_of(150, [(:kick, "x..............x")]), :kick) == "R..............R"
  expect played(bar_of(151, [(:kick, "x..............x")]), :kick) == "R..............!"
}

test "when time is short a tom goes before a crash, even if it's on the beat and less work" {
  song = bar_of(140, [(:crash, "..xx"), (:high_tom, "....x"), (:snare, ".x..x")])
  expect work_out(song).silent_hits() == [at(4, :high_tom)]
}

test "among equals a hit off the beat goes, even if that leaves more work" {
  var song = bar_of(240, [(:snare, ".x........x"), (:floor_tom, "x.x......xx")])
  song.pattern = song.pattern.with_meter(:three_four)
  song.drummer = Drummer(:beginner)
  expect work_out(song).silent_hits().count(hit => hit.step % 4 == 0) == 0
}

// It's 91 cm from the high tom to the floor tom, and 60 from the snare. Neither fits in a step.
test "when time is short, a lesser hit of a chord is played if that saves another" {
  song = bar_of(110, [(:snare, "x"), (:high_tom, "x"), (:floor_tom, "xx")])
  expect work_out(song).silent_hits() == [at(0, :high_tom)]
}

// More hits come first, then more important ones, then those on the beat, and then those that
// aren't standing in for another.
fn worth(song: Song, attempted: [Hit], hits: [Hit]) -> (Int, Int, Int, Int) {
  meter = song.pattern.meter
  on_beat = hits.count(hit => hit.step % meter.steps_per_bar % meter.steps_per_beat == 0)
  (hits.size, hits.sum(hit => hit.piece.importance), on_beat, hits.count(hit => attempted.has(hit)))
}

fn check_number_played(song: Song) {
  attempted = model.attempted(song)
  ways = model.stickings(song, song.pattern.hits.keys(), may_skip: true)
  most = ways.map(strokes => worth(song, attempted, strokes.map(stroke => stroke.hit))).max()
  expect most == worth(song, attempted, work_out(song).limbs.keys())
}

test "it plays as many hits as trying every sticking does" (tangle: Tangle) {
  check_number_played(tangle.song(8))
}

test "it plays as many on kits that have been dragged about" {
  set_time_limit(120s)
  pair = each(Pair.hands, :feet)
  for seed in 0..1000 { check_number_played(phrase(seed, pair, 8)) }
}

// Returns false if no sticking plays it all.
fn check_effort(song: Song) -> Bool {
  rolls = model.roll_stickings(song)
  ways = model.stickings(song, model.attempted(song))
    .filter(strokes => rolls.map(allowed => allowed.has(by_hand(strokes))) else true)
  least = ways.map(strokes => model.effort(song, strokes)).min() else return false
  found = strokes_of(work_out(song))
  usual = ways.filter(it => model.effort(song, it) == least)
  easy = ways.filter(it => model.is_easy(song, by_hand(it)))
  is_easiest = model.is_easy(song, by_hand(found))
    and model.effort(song, found) == easy.map(it => model.effort(song, it)).min()
  expect easy.is_empty() or stretches_in(song, by_hand(found)).is_empty()
  expect model.effort(song, found) == least
    or usual.any(it => spares_a_stretch(song, found, it))
    or (is_easiest and usual.any(it => not stretches_in(song, by_hand(it)).is_empty()))
  true
}

fn by_hand(strokes: [Stroke]) -> List<Stroke> { strokes.filter(it => it.limb.pair == :hands) }

// Crossed may do more work to be rid of a stretch that Open-handed doesn't take.
fn spares_a_stretch(song: Song, found: [Stroke], easiest: [Stroke]) -> Bool {
  open = strokes_of(work_out(with_grip(song, :open_handed)))
  song.drummer.grip == :crossed
    and stretches_in(song, found).size < stretches_in(song, easiest).size
    and stretches_in(song, found).all(it => open.has(it))
    and not stretches_in(song, easiest).all(it => open.has(it))
}

test "no sticking that plays it all is less work" (tangle: Tangle) {
  _ = check_effort(tangle.song(8))
}

test "none is less work on a kit that has been dragged about" {
  set_time_limit(120s)
  (pair, most_hits, songs) = each((Pair.hands, 5, 1500), (:hands, 10, 300), (:feet, 7, 1500))
  var compared = 0
  for seed in 0..songs {
    if check_effort(phrase(seed, pair, most_hits)) { compared += 1 }
  }

  expect compared > songs / 3
}

// On drums this close, a hand can be back before the other has got out of its way.
test "none is less work for any figure on two toms, in the seven steps round the seam" {
  set_time_limit(120s)
  tempo = each(60, 140, 200, 280)
  for figure in 0..3.pow(7) {
    var song = Song { ..bar_of(tempo, []), drummer: Drummer(:virtuoso) }
    for index in 0..7 {
      piece = [Piece.high_tom, :mid_tom].get(figure / 3.pow(index) % 3) else continue
      song.pattern.set(at((13 + index) % 16, piece), :normal)
    }

    _ = check_effort(song)
  }
}

test "each crossing after the seam counts, and not just the first" {
  var song = bar_of(298, [(:hi_hat, "x.x..........x"), (:mid_tom, ".............x")])
  song.drummer = Drummer(:virtuoso)
  song.kit.spots[Int(Piece.hi_hat)] = kit.Spot { x: 62, y: -44 }
  song.kit.spots[Int(Piece.mid_tom)] = kit.Spot { x: 37, y: -104 }
  expect check_effort(song)
}

// The hands' sticking before any stretch is spared, and the tries that it takes.
pub fn usual_sticking(song: Song) -> (List<Stroke>, Int) {
  var planner = Planner { budget: Budget(Int.max_value()) }
  plan = planner.usual_plan(as_searched(song, :hands))
  (plan.strokes, Int.max_value() - planner.budget.tries_left)
}

test "a sticking changes only from one with a stretch, to the least work with nothing amber" {
  set_time_limit(120s)
  var changed = 0, unavoidable = 0
  for seed in 0..3000 {
    song = far_timekeeping(seed, 6)
    (usual, _) = usual_sticking(song)
    (found, easy) = (by_hand(strokes_of(work_out(song))), model.easy_stickings(song))
    has_stretch = not stretches_in(song, usual).is_empty()
    if has_stretch and not easy.is_empty() {
      expect is_least_of(song, found, easy)
      changed += 1
    } else {
      expect usual.all(it => found.has(it))
      if has_stretch { unavoidable += 1 }
    }
  }

  expect changed > 200 and unavoidable > 200
}

fn is_least_of(song: Song, strokes: [Stroke], ways: [List<Stroke>]) -> Bool {
  ways.any(it => Set.of(it) == Set.of(strokes))
    and model.effort(song, strokes) == ways.map(it => model.effort(song, it)).min()
}

// Returns false if there's no sticking with nothing amber.
fn check_easy_plan(song: Song) -> Bool {
  // The planner hands a search the crossed grip only if the hands do cross.
  searched = if can_cross(song) { copy song } else { with_grip(song, :open_handed) }
  (plan, easy) = (search.with_nothing_amber(searched), model.easy_stickings(song))
  expect (plan is none) == easy.is_empty()
  strokes = plan?.strokes else return false
  expect is_least_of(song, strokes, easy)
  true
}

// A figure whose notes are just far enough apart for a hand's run, or just too close. If the hand's
// double is no faster, a gap can then suit a run and not a double, which is rushed a little sooner.
fn borderline(seed: Int) -> Song {
  var rng = random.new(seed), song = phrase(seed, :hands, seed % 3)
  spacing = helpers.pick(edit rng, [1, 1, 2, 3, 5])
  song.tempo = min(300, spacing * (60 + rng.below(100)))
  song.swing = helpers.pick(edit rng, [50, 50, 51, song.swing])
  for hand in [Limb.left_hand, :right_hand] {
    speed =
      song.steps_per_minute() * 250 / (spacing * helpers.pick(edit rng, [853, 853, 900, 1800]))
    run = speed.clamp(40, 250)
    song.drummer = with_speeds(song.drummer, hand, run, helpers.pick(edit rng, [run, run, 250]))
  }

  // A move between these takes no time, but it isn't a double.
  song.kit.spots[Int(Piece.crash)] = song.kit.spot(:ride)
  pieces = helpers.pick(edit rng, [[Piece.snare, :snare], [:ride, :ride], [:ride, :crash]])
  start = rng.below(song.pattern.length())
  for offset in 0..min(song.pattern.length(), 9 * spacing) by spacing {
    hit = at((start + offset) % song.pattern.length(), helpers.pick(edit rng, pieces))
    if rng.chance(0.7) { song.pattern.set(hit, :normal) }
  }

  song
}

test "the search for a sticking with nothing amber finds the least work, whenever there is one" {
  set_time_limit(120s)
  is_borderline = each(false, true)
  var found = 0
  for seed in 0..4000 {
    song = if is_borderline { borderline(seed) } else { phrase(seed, :hands, 9) }
    if check_easy_plan(song) { found += 1 }
  }

  expect 500 < found < 3500
}

// The gaps are 251.8 ms and 249.8, and the hand needs 214.3. That's over 85% of each, and under
// 86%.
test "the shorter of two such gaps is a double's, and so is rushed" {
  (swing, is_easy) = each((50, true), (51, false))
  var song = swung(bar_of(299, []), swing)
  song.pattern = pattern.Pattern(:four_four, 2)
  song.pattern.write_row(:ride, "x....x....x")
  song.drummer = with_speeds(song.drummer, :right_hand, 70, 70)
  expect check_easy_plan(song) == is_easy
}

test "it finds that for bunched hits too" (tangle: Tangle) { _ = check_easy_plan(tangle.song(8)) }

test "sparing a stretch doesn't make an ordinary beat dense" {
  song = swung(bar_of(96, [(:ride, "x".repeat(16)), (:snare, "....x.......x")]), 62)
  (usual, tries) = usual_sticking(song)
  expect tries <= 16_000 and not stretches_in(song, usual).is_empty()
  expect work_out_within(song, tries)?.limbs == work_out(song).limbs
}

test "the sticking doesn't depend on the order in which the hits were written" {
  set_time_limit(120s)
  for seed in 0..600 {
    song = phrase(seed, :hands, 16)
    var rng = random.new(seed), hits = song.pattern.hits.keys()
    rng.shuffle(edit hits)
    var rewritten = Song { ..song, pattern: pattern.Pattern(song.pattern.meter, song.pattern.bars) }
    for hit in hits { rewritten.pattern.set(hit, song.pattern.hits.get(hit)) }
    expect rewritten == song
    expect work_out(rewritten).limbs == work_out(song).limbs
  }
}

test "a full grid keeps all four limbs busy" {
  expect work_out(scattered(0, 100, 60)).limbs.size == 4 * 32
}
