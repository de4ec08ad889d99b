// What holds of any sticking. Each subject has a file of its own: roll.tests, grip.tests,
// ease.tests, least_work.tests and silent_hits.tests.
import random
import ./helpers { bar_of, phrase, played, scattered, swung, with_grip }
import ./pattern

expect work_out(bar_of(120, [])).limbs.size == 0

// Seed 162 is one where the search would otherwise settle differently.
test "a beat with no hit on an e or an a has the same sticking at any swing" {
  set_time_limit(120s)
  for seed in 0..400 {
    var rng = random.new(seed), song = scattered(seed, 3 + seed % 30, 40 + seed * 7 % 261)
    song.drummer = helpers.some_drummer(edit rng)
    song.kit = helpers.dragged_kit(edit rng)
    for hit in song.pattern.hits.keys().filter(it => it.step % 2 == 1) {
      song.pattern.set(hit, none)
    }

    expect work_out(swung(song, 51 + seed % 25)).limbs == work_out(song).limbs
  }
}

test "a hand plays a double while the other keeps time" {
  song = bar_of(170, [(:ride, "x.x.x.x.x.x.x.x."), (:snare, "....xx")])
  expect played(song, :snare) == "....LL.........."
  expect played(song, :ride) == "R.R.R.R.R.R.R.R."
}

test "each hand keeps to its own side, so the arms don't cross" {
  on_hat = bar_of(100, [(:hi_hat, "x.x.x.x.x.x.x.x."), (:snare, "....x.......x...")])
  expect played(on_hat, :hi_hat) == "L.L.L.L.L.L.L.L."
  expect played(on_hat, :snare) == "....R.......R..."

  on_ride = bar_of(100, [(:ride, "x.x.x.x.x.x.x.x."), (:snare, "....x.......x...")])
  expect played(on_ride, :ride) == "R.R.R.R.R.R.R.R."
  expect played(on_ride, :snare) == "....L.......L..."
}

test "with time to spare, a hit goes to the hand that's nearer" {
  slow = bar_of(60, [
    (:hi_hat, "x"), (:floor_tom, "....x"), (:high_tom, "........x"), (:mid_tom, "............x"),
  ])
  expect played(slow, :hi_hat) == "L..............."
  expect played(slow, :high_tom) == "........L......."
  expect played(slow, :floor_tom) == "....R..........."
}

test "the sticking doesn't depend on the order in which the hits were written" {
  set_time_limit(120s)
  for seed in 0..600 {
    song = phrase(seed, :hands, 16)
    var rng = random.new(seed), hits = song.pattern.hits.keys()
    rng.shuffle(edit hits)
    var rewritten = Song { ..song, pattern: pattern.Pattern(song.pattern.meter, song.pattern.bars) }
    for hit in hits { rewritten.pattern.set(hit, song.pattern.hits.get(hit)) }
    expect rewritten == song
    expect work_out(rewritten).limbs == work_out(song).limbs
  }
}

test "a full grid keeps all four limbs busy" {
  expect work_out(scattered(0, 100, 60)).limbs.size == 4 * 32
}

// These two let ease.tests look at the steps of sparing a stretch.

// The hands' sticking before any stretch is spared, and the tries that it takes.
pub fn usual_sticking(song: Song) -> (List<Stroke>, Int) {
  var planner = Planner { budget: Budget(Int.max_value()) }
  plan = planner.usual_plan(as_searched(song, :hands))
  (plan.strokes, Int.max_value() - planner.budget.tries_left)
}

// The hands' sticking with nothing amber, whether or not the usual one has a stretch.
pub fn easy_sticking(song: Song) -> List<Stroke>? {
  searched = if can_cross(song) { copy song } else { with_grip(song, :open_handed) }
  search.with_nothing_amber(searched)?.strokes
}
