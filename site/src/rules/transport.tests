import random
import ./body { Skill }
import ./helpers {
  Tangle, at, bar_of, dragged_kit, pick, scattered, some_drummer, strokes_of, with_speeds,
}
import ./kit { Piece, Spot }
import ./model
import ./pattern { Hit, Meter }
import ./search
import ./top_tempo

test "each assigned hit sounds once in every loop, even at the top tempo" (tangle: Tangle) {
  var song = tangle.song(12)
  song.tempo = top_tempo.find(song).tempo else song.tempo
  sticking = search.work_out(song)
  var transport = Transport(0), sounded = List<Stroke>()
  for _ in 0..3 * song.pattern.length() { sounded.append(transport.advance(sticking).strokes) }
  expect sounded.size == 3 * sticking.limbs.size
  for hit, limb in sticking.limbs {
    expect sounded.count(stroke => stroke == Stroke { hit, limb }) == 3
  }
}

fn right_hand_on(hit: Hit) -> Sticking {
  var song = bar_of(120, [])
  song.pattern.set(hit, :normal)
  var sticking = Sticking(song)
  sticking.offer(hit, :right_hand)
  sticking
}

test "an edit can't make a hand jump, so the new hit waits for the next time round" {
  var transport = Transport(0)
  expect transport.advance(right_hand_on(at(0, :floor_tom))).strokes.size == 1
  edited = right_hand_on(at(1, :crash))
  for _ in 0..16 { expect transport.advance(edited).strokes == [] }
  tick = transport.advance(edited)
  expect (tick.strokes.size, tick.starts_at) == (1, 17 * 125_000)
}

// The right hand plays the ride on the first two steps, and the song changes between them.
fn is_second_stroke_sounded(before: Song, after: Song) -> Bool {
  var transport = Transport(0), first = Sticking(before), second = Sticking(after)
  first.offer(at(0, :ride), :right_hand)
  second.offer(at(1, :ride), :right_hand)
  expect transport.advance(first).strokes.size == 1 and second.limbs.size == 1
  transport.advance(second).strokes.size == 1
}

// A step is 125 ms, which leaves 14 for travel. That's enough for 10 cm, or 29 within a double.
test "a hand sets out from where a piece was when it struck it" {
  (double, moved_by, is_sounded) = each(
    (136, 0, true),
    (136, 10, true),
    (136, 11, false),
    (180, 29, true),
    (180, 30, false),
    (180, 100, false),
  )
  var song = bar_of(120, [(:ride, "xx")])
  song.drummer = with_speeds(song.drummer, :right_hand, 136, double)
  var moved = copy song
  moved.kit.spots[Int(Piece.ride)].x -= moved_by
  expect is_second_stroke_sounded(song, moved) == is_sounded
}

// A hand doubles at up to 180 bpm.
test "slowing down doesn't lengthen the step that has just gone by" {
  (tempo, is_sounded) = each((180, true), (181, false))
  song = bar_of(tempo, [(:ride, "xx")])
  expect is_second_stroke_sounded(song, Song { ..song, tempo: 60 }) == is_sounded
}

test "a move goes at the pace of the drummer who finishes it" {
  gigging = bar_of(121, [(:ride, "xx")])
  beginner = Song { ..gigging, drummer: Drummer(:beginner) }
  expect not is_second_stroke_sounded(gigging, beginner)
  expect is_second_stroke_sounded(beginner, gigging)
}

// Each step has a song of its own, with a kick on just that step.
fn kicks_heard(steps: [(Int, Skill)]) -> Text {
  var transport = Transport(0), heard = ""
  for step, (tempo, skill) in steps {
    song = Song { ..bar_of(tempo, [(:kick, ".".repeat(step) + "x")]), drummer: Drummer(skill) }
    heard.add(if transport.advance(search.work_out(song)).strokes.is_empty() { "." } else { "x" })
  }

  heard
}

test "changes can make a double, but not a third quick stroke" {
  expect kicks_heard(List.filled(6, (140, Skill.gigging))) == "xx.xx."
}

// A virtuoso's foot runs at up to 142 bpm, and a gigging drummer's only doubles at that speed.
test "a change of drummer doesn't make a double of a gap that has no longer one on each side" {
  expect kicks_heard([(140, :gigging), (140, :gigging), (140, :virtuoso)]) == "xx."
  expect kicks_heard([(140, :gigging), (139, :gigging), (140, :virtuoso)]) == "xxx"
  expect kicks_heard([(140, :virtuoso), (140, :virtuoso), (140, :gigging)]) == "xx."
  expect kicks_heard([(139, :virtuoso), (140, :virtuoso), (140, :gigging)]) == "xxx"
}

fn change_something(edit song: Song, edit rng: random.Rng) {
  match rng.below(6) {
    0 => song.tempo = 40 + rng.below(261)
    1 => song.drummer = some_drummer(edit rng)
    2 => song.kit = dragged_kit(edit rng)
    3 => song.pattern = song.pattern.with_meter(pick(edit rng, Meter.all))
    4 => song.pattern = song.pattern.with_bars(1 + rng.below(2))
    else => song.pattern = scattered(rng.below(1000), 15, song.tempo).pattern
  }
}

test "through any changes, just the strokes that a limb has time for are sounded" {
  set_time_limit(120s)
  var sounded = 0, skipped = 0
  for seed in 0..60 {
    var rng = random.new(seed), song = scattered(seed, 15, 120), sticking = search.work_out(song)
    var transport = Transport(0), now = 0, heard = List<model.Heard>()
    for _ in 0..60 {
      if rng.chance(0.3) {
        change_something(edit song, edit rng)
        sticking = search.work_out(song)
      }

      if rng.chance(0.05) { now += rng.below(200_000) }
      transport.wait_until(now)
      is_slow_motion = rng.chance(0.1)
      tick = transport.advance(sticking, is_slow_motion: is_slow_motion)

      var expected = List<Stroke>()
      for stroke in strokes_of(sticking).filter(stroke => stroke.hit.step == tick.step) {
        next = model.Heard { song, stroke, at: now }
        if not model.can_perform(heard.filter(it => it.stroke.limb == stroke.limb) + [next]) {
          skipped += 1
          continue
        }

        heard.push(next)
        expected.push(stroke)
      }

      expect (tick.starts_at, tick.strokes) == (now, expected)
      sounded += expected.size
      now += 60_000_000.ceil_div(model.steps_per_minute(song))
        * (if is_slow_motion { 3 } else { 1 })
    }
  }

  expect sounded > 1000 and skipped > 50
}

test "a loop that's shortened under the playhead starts again" {
  var transport = Transport(0)
  for _ in 0..20 { _ = transport.advance(Sticking(scattered(0, 0, 120))) }
  expect transport.advance(Sticking(bar_of(120, []))).step == 0
}

test "a stall delays the next step" {
  var transport = Transport(500)
  transport.wait_until(100)
  expect transport.next_at == 500
  transport.wait_until(900)
  expect transport.advance(Sticking(bar_of(120, []))).starts_at == 900
}
