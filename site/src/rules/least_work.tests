// When every hit can be played, the sticking is the least work that the model can find.
import ./body { Pair }
import ./drummer { Drummer }
import ./helpers {
  Tangle, at, bar_of, by_hand, phrase, played, stretches_in, strokes_of, with_grip,
}
import ./kit { Piece }
import ./model
import ./planner
import ./song { Song }
import ./sticking { Stroke }

// Only a stretch in the usual sticking, which is the least work, is a reason to do more. Returns
// false if no sticking plays it all.
pub fn check_least_work(song: Song) -> Bool {
  rolls = model.roll_stickings(song)
  ways = model.stickings(song, model.attempted(song))
    .filter(strokes => rolls.map(allowed => allowed.has(by_hand(strokes))) else true)
  least = ways.map(strokes => model.effort(song, strokes)).min() else return false
  usual = ways.filter(it => model.effort(song, it) == least)
  easy = ways.filter(it => model.is_easy(song, by_hand(it)))
  found = strokes_of(planner.work_out(song))
  expect easy.is_empty() or not has_stretch(song, found)

  // Here Crossed plays part of the beat as Open-handed does, which needn't be its least work.
  if usual.any(it => is_uncrossed_near_stretches(song, found, it)) { return true }

  is_usual = model.effort(song, found) == least
  is_easiest = model.is_easy(song, by_hand(found))
    and model.effort(song, found) == easy.map(it => model.effort(song, it)).min()
  stretching = usual.count(it => has_stretch(song, it))
  if stretching == 0 or easy.is_empty() {
    // There's no stretch to spare, or no way to spare it.
    expect is_usual
  } else if stretching == usual.size {
    // The stretch is spared.
    expect is_easiest
  } else {
    // Stickings with and without a stretch tie for the least work, so either could be the usual.
    expect is_usual or is_easiest
  }

  true
}

fn has_stretch(song: Song, strokes: [Stroke]) -> Bool {
  not stretches_in(song, by_hand(strokes)).is_empty()
}

// Whether Crossed has got rid of a stretch of `usual` that Open-handed doesn't take, and is left
// with fewer, all of which Open-handed takes too.
fn is_uncrossed_near_stretches(song: Song, found: [Stroke], usual: [Stroke]) -> Bool {
  if song.drummer.grip != :crossed or stretches_in(song, usual).is_empty() { return false }
  open = strokes_of(planner.work_out(with_grip(song, :open_handed)))
  stretches_in(song, found).size < stretches_in(song, usual).size
    and stretches_in(song, found).all(it => open.has(it))
    and not stretches_in(song, usual).all(it => open.has(it))
}

test "no sticking that plays it all is less work" (tangle: Tangle) {
  _ = check_least_work(tangle.song(8))
}

test "none is less work on a kit that has been dragged about" {
  set_time_limit(120s)
  (pair, most_hits, songs) = each((Pair.hands, 5, 1500), (:hands, 10, 300), (:feet, 7, 1500))
  var compared = 0
  for seed in 0..songs {
    if check_least_work(phrase(seed, pair, most_hits)) { compared += 1 }
  }

  expect compared > songs / 3
}

// On drums this close, a hand can be back before the other has got out of its way.
test "none is less work for any figure on two toms, in the seven steps round the seam" {
  set_time_limit(120s)
  tempo = each(60, 140, 200, 280)
  for figure in 0..3.pow(7) {
    var song = Song { ..bar_of(tempo, []), drummer: Drummer(:virtuoso) }
    for index in 0..7 {
      piece = [Piece.high_tom, :mid_tom].get(figure / 3.pow(index) % 3) else continue
      song.pattern.set(at((13 + index) % 16, piece), :normal)
    }

    _ = check_least_work(song)
  }
}

test "each crossing after the seam counts, and not just the first" {
  var song = bar_of(298, [(:hi_hat, "x.x..........x"), (:mid_tom, ".............x")])
  song.drummer = Drummer(:virtuoso)
  song.kit.spots[Int(Piece.hi_hat)] = kit.Spot { x: 62, y: -44 }
  song.kit.spots[Int(Piece.mid_tom)] = kit.Spot { x: 37, y: -104 }
  expect check_least_work(song)
}

test "the second pedal is left alone while one foot can manage" {
  var song = bar_of(90, [(:kick, "x.x...xx..x..x..")])
  song.kit.has_double_pedal = true
  expect played(song, :kick) == "R.R...RR..R..R.."
}

test "of a rushed pair of kicks, the second pedal takes the one that saves more hurry" {
  var song = bar_of(127, [(:kick, "x......xx.x.....")])
  song.kit.has_double_pedal = true
  expect played(song, :kick) == "R......RR.R....."
  song.tempo = 128
  expect played(song, :kick) == "R......RL.R....."
  expect check_least_work(song)
}

// The hands that play a fill from the snare round to the floor tom, in order.
fn hands_in_fill(floor_tom: Str) -> Text {
  rows: List<(Piece, Str)> = [
    (:snare, "xxxx"),
    (:high_tom, "....xxxx"),
    (:mid_tom, "........xxxx"),
    (:floor_tom, floor_tom),
  ]
  expect check_least_work(bar_of(104, rows))
  rows.map(row => played(bar_of(104, rows), row.0).replace(".", "")).join(" ")
}

test "a fill is in single strokes, unless doubles save crossing the arms at the seam" {
  set_time_limit(120s)
  expect hands_in_fill("............xxx") == "RLRL RLRL RLRL RLR"

  // Here the right hand has to end on the floor tom, while the left goes back to the snare.
  expect hands_in_fill("............xxxx") == "LLRL RLRL RLRL RRRR"
}
