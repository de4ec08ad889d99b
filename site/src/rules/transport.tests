import random
import ./body { Skill }
import ./helpers {
  Tangle, at, bar_of, dragged_kit, pick, scattered, some_drummer, strokes_of, swung, walk,
  with_speeds,
}
import ./kit { Piece, Spot }
import ./model
import ./pattern { Hit, Meter }
import ./planner
import ./song { Swing }
import ./top_tempo

test "each assigned hit sounds once in every loop, even at the top tempo" (tangle: Tangle) {
  var song = tangle.song(12)
  song.tempo = top_tempo.find(song).tempo else song.tempo
  sticking = planner.work_out(song)
  var transport = Transport(0), sounded = List<Stroke>()
  for _ in 0..3 * song.pattern.length() { sounded.append(transport.advance(sticking).strokes) }
  expect sounded.size == 3 * sticking.limbs.size
  for hit, limb in sticking.limbs {
    expect sounded.count(stroke => stroke == Stroke { hit, limb }) == 3
  }
}

fn right_hand_on(hit: Hit) -> Sticking {
  var song = bar_of(120, [])
  song.pattern.set(hit, :normal)
  var sticking = Sticking(song)
  sticking.offer(hit, :right_hand)
  sticking
}

test "an edit can't make a hand jump, so the new hit waits for the next time round" {
  var transport = Transport(0)
  expect transport.advance(right_hand_on(at(0, :floor_tom))).strokes.size == 1
  edited = right_hand_on(at(1, :crash))
  for _ in 0..16 { expect transport.advance(edited).strokes == [] }
  tick = transport.advance(edited)
  expect (tick.strokes.size, tick.starts_at) == (1, 17 * 125_000)
}

// The right hand plays the ride on the first two steps, and the song changes between them.
fn is_second_stroke_sounded(before: Song, after: Song) -> Bool {
  var transport = Transport(0), first = Sticking(before), second = Sticking(after)
  first.offer(at(0, :ride), :right_hand)
  second.offer(at(1, :ride), :right_hand)
  expect transport.advance(first).strokes.size == 1 and second.limbs.size == 1
  transport.advance(second).strokes.size == 1
}

// A step is 125 ms, which leaves 14 for travel. That's enough for 10 cm, or 29 within a double.
test "a hand sets out from where a piece was when it struck it" {
  (double, moved_by, is_sounded) = each(
    (136, 0, true),
    (136, 10, true),
    (136, 11, false),
    (180, 29, true),
    (180, 30, false),
    (180, 100, false),
  )
  var song = bar_of(120, [(:ride, "xx")])
  song.drummer = with_speeds(song.drummer, :right_hand, 136, double)
  var moved = copy song
  moved.kit.spots[Int(Piece.ride)].x -= moved_by
  expect is_second_stroke_sounded(song, moved) == is_sounded
}

// A hand doubles at up to 180 bpm.
test "slowing down doesn't lengthen the step that has just gone by" {
  (tempo, is_sounded) = each((180, true), (181, false))
  song = bar_of(tempo, [(:ride, "xx")])
  expect is_second_stroke_sounded(song, Song { ..song, tempo: 60 }) == is_sounded
}

test "a move goes at the pace of the drummer who finishes it" {
  gigging = bar_of(121, [(:ride, "xx")])
  beginner = Song { ..gigging, drummer: Drummer(:beginner) }
  expect not is_second_stroke_sounded(gigging, beginner)
  expect is_second_stroke_sounded(beginner, gigging)
}

// Each step has a song of its own, with a kick on just that step.
fn kicks_heard(steps: [(Int, Skill)]) -> Text {
  var transport = Transport(0), heard = ""
  for step, (tempo, skill) in steps {
    song = Song { ..bar_of(tempo, [(:kick, ".".repeat(step) + "x")]), drummer: Drummer(skill) }
    heard.add(if transport.advance(planner.work_out(song)).strokes.is_empty() { "." } else { "x" })
  }

  heard
}

test "changes can make a double, but not a third quick stroke" {
  expect kicks_heard(List.filled(6, (140, Skill.gigging))) == "xx.xx."
}

// A virtuoso's foot runs at up to 142 bpm, and a gigging drummer's only doubles at that speed.
test "a change of drummer doesn't make a double of a gap that has no longer one on each side" {
  expect kicks_heard([(140, :gigging), (140, :gigging), (140, :virtuoso)]) == "xx."
  expect kicks_heard([(140, :gigging), (139, :gigging), (140, :virtuoso)]) == "xxx"
  expect kicks_heard([(140, :virtuoso), (140, :virtuoso), (140, :gigging)]) == "xx."
  expect kicks_heard([(139, :virtuoso), (140, :virtuoso), (140, :gigging)]) == "xxx"
}

fn change_something(edit song: Song, edit rng: random.Rng) {
  match rng.below(7) {
    0 => song.tempo = 40 + rng.below(261)
    1 => song.drummer = some_drummer(edit rng)
    2 => song.kit = dragged_kit(edit rng)
    3 => song.pattern = song.pattern.with_meter(pick(edit rng, Meter.all))
    4 => song.pattern = song.pattern.with_bars(1 + rng.below(2))
    5 => song.swing = 50 + rng.below(26)
    else => song.pattern = scattered(rng.below(1000), 15, song.tempo).pattern
  }
}

test "through any changes, just the strokes that a limb has time for are sounded" {
  set_time_limit(120s)
  var sounded = 0, skipped = 0
  for seed in 0..60 {
    var rng = random.new(seed), song = scattered(seed, 15, 120), sticking = planner.work_out(song)
    var transport = Transport(0), now = 0, heard = List<model.Heard>()
    for _ in 0..60 {
      if rng.chance(0.3) {
        change_something(edit song, edit rng)
        sticking = planner.work_out(song)
      }

      if rng.chance(0.05) { now += rng.below(200_000) }
      transport.wait_until(now)
      is_slow_motion = rng.chance(0.1)
      tick = transport.advance(sticking, is_slow_motion: is_slow_motion)

      // An "e" or an "a" is late by as much as it's short.
      straight =
        60_000_000.ceil_div(model.steps_per_minute(song)) * (if is_slow_motion { 3 } else { 1 })
      at_ns = now * 1000 + max(0, 50 - model.share_of(song, tick.step)) * straight * 20
      var expected = List<Stroke>()
      for stroke in strokes_of(sticking).filter(stroke => stroke.hit.step == tick.step) {
        next = model.Heard { song, stroke, at: at_ns }
        if not model.can_perform(heard.filter(it => it.stroke.limb == stroke.limb) + [next]) {
          skipped += 1
          continue
        }

        heard.push(next)
        expected.push(stroke)
      }

      expect (tick.starts_at, tick.strokes) == (at_ns / 1000, expected)
      sounded += expected.size
      now += straight
    }
  }

  expect sounded > 1000 and skipped > 50
}

test "a loop that's shortened under the playhead starts again" {
  var transport = Transport(0)
  for _ in 0..20 { _ = transport.advance(Sticking(scattered(0, 0, 120))) }
  expect transport.advance(Sticking(bar_of(120, []))).step == 0
}

test "a stall delays the next step" {
  var transport = Transport(500)
  transport.wait_until(100)
  expect transport.next_at == 500
  transport.wait_until(900)
  expect transport.advance(Sticking(bar_of(120, []))).starts_at == 900
}

// When each stroke sounds, in milliseconds, up to the start of the second time round.
fn times_in(song: Song, is_slow_motion: Bool = false) -> List<Int> {
  sticking = planner.work_out(song)
  var transport = Transport(0), times = List<Int>()
  for _ in 0..=song.pattern.length() {
    tick = transport.advance(sticking, is_slow_motion: is_slow_motion)
    for _ in tick.strokes { times.push(tick.starts_at / 1000) }
  }

  times
}

expect times_in(walk(50)) == [0, 250, 500, 750, 4000]
expect times_in(walk(66)) == [0, 330, 500, 830, 4000]
expect times_in(walk(75)) == [0, 375, 500, 875, 4000]
expect times_in(walk(66), is_slow_motion: true) == [0, 990, 1500, 2490, 12_000]

test "3/4 and 7/8 swing too, and triplets don't" {
  (meter, snare, times) = each(
    (Meter.three_four, 11, [0, 2830, 3000]),
    (:seven_eight, 13, [0, 3330, 3500]),
    (:triplets, 1, [0, 333, 4000]),
  )
  var song = Song { ..walk(66), pattern: pattern.Pattern(meter, 1) }
  for hit in [at(0, :kick), at(snare, :snare)] { song.pattern.set(hit, :normal) }
  expect times_in(song) == times
}

test "the beats and the ands stay put, even if the swing changes on every step" (
  tangle: Tangle,
  changes: List<(Swing, Bool)>,
) {
  song = swung(tangle.song(0), 50)
  var plain = Transport(0), swinging = Transport(0)
  for (swing, is_slow_motion) in changes {
    expected = plain.advance(Sticking(song), is_slow_motion: is_slow_motion)
    tick = swinging.advance(Sticking(swung(song, swing)), is_slow_motion: is_slow_motion)
    is_late = swing > 50 and song.pattern.meter != :triplets and tick.step % 2 == 1
    expect tick.step == expected.step and (tick.starts_at == expected.starts_at) != is_late
    expect expected.starts_at <= tick.starts_at < expected.starts_at + expected.lasts
  }
}

// The gaps are 166,666.7 and 111,111.1 microseconds, which are just this foot's two times. They
// can't both be rounded up within the eighth.
test "a run that needs all of both its swung gaps loses no stroke" {
  var song = swung(bar_of(108, [(:kick, "x".repeat(16))]), 60)
  song.drummer = with_speeds(song.drummer, :right_foot, 90, 135)
  expect top_tempo.find(song).tempo == 108 and times_in(song).size == 17
}
