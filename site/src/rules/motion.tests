import ./helpers { Tangle, at, bar_of, swung }
import ./pattern { Meter, Pattern, Step }
import ./planner
import ./song { Song, Tempo, max_tempo, min_tempo }

test "a limb is down on its piece at each of its strokes, and at no other step" (tangle: Tangle) {
  song = tangle.song(12)
  sticking = planner.work_out(song)
  for hit, limb in sticking.limbs {
    pose = pose_at(sticking, limb, F64(hit.step))
    expect (pose.tip - point.at(song.kit.target(limb, hit.piece))).length() <= F64(hit.piece.radius)
    for step in 0..song.pattern.length() {
      strikes = sticking.strokes_at(step).any(stroke => stroke.limb == limb)
      expect (pose_at(sticking, limb, F64(step)).lift == 0.0) == strikes
    }
  }
}

test "no limb jumps, on a step or at the seam" (tangle: Tangle, limb: Limb) {
  sticking = planner.work_out(tangle.song(12))
  length = sticking.song.pattern.length()
  for step in 1..=length {
    just_before = pose_at(sticking, limb, F64(step) - 0.001)
    expect (pose_at(sticking, limb, F64(step % length)).tip - just_before.tip).length() < 1.0
  }
}

// Four steps take 640 ms here, which is just where a limb starts to wait on its own side.
test "a hand doesn't flicker between two paths in triplets at 125 bpm" {
  check_smooth(:triplets, 125, 4)
}

test "no hand jumps between its strokes, at any tempo" {
  set_time_limit(120s)
  meter = each(Meter.four_four, :triplets)
  for tempo in min_tempo..=max_tempo {
    for gap in 1..12 { check_smooth(meter, tempo, gap) }
  }
}

// The left hand goes from the crash across to the floor tom, `gap` steps later.
fn check_smooth(meter: Meter, tempo: Tempo, gap: Step) {
  var song = Song { ..bar_of(tempo, []), pattern: Pattern(meter, 1) }
  hits = [at(0, :crash), at(gap, :floor_tom)]
  for hit in hits { song.pattern.set(hit, :normal) }
  var sticking = Sticking(song)
  for hit in hits { sticking.offer(hit, :left_hand) }
  for moment in 0..12 {
    position = F64(gap * moment) / 11.0
    here = pose_at(sticking, :left_hand, position).tip
    expect (pose_at(sticking, :left_hand, position + 0.001).tip - here).length() < 1.0
  }
}

test "a stick bounces between the strokes of the quickest double" {
  var song = bar_of(250, [(:ride, "xx")])
  song.drummer = helpers.with_speeds(song.drummer, :right_hand, 40, 250)
  var sticking = Sticking(song)
  for step in 0..2 { sticking.offer(at(step, :ride), :right_hand) }
  lifts = [0.0, 0.6, 1.0].map(position => pose_at(sticking, :right_hand, position).lift)
  expect lifts[0] == 0.0 and lifts[1] > 0.3 and lifts[2] == 0.0
}

test "a crossed hand waits over the hi-hat" {
  sticking =
    planner.work_out(helpers.with_grip(bar_of(60, [(:hi_hat, "x...x...x...x...")]), :crossed))
  expect pose_at(sticking, :right_hand, 2.0).tip == pose_at(sticking, :right_hand, 0.0).tip
}

test "an accent is wound up higher than a ghost note" {
  lifts = ["X", "o"].map(
    tab => pose_at(planner.work_out(bar_of(100, [(:ride, tab)])), :right_hand, 15.5).lift
  )
  expect lifts[0] > 0.9 and lifts[1] < 0.3
}

fn by_right_hand(song: Song) -> Sticking {
  var sticking = Sticking(song)
  for hit, _ in song.pattern.hits { sticking.offer(hit, :right_hand) }
  expect sticking.silent_hits() == []
  sticking
}

// At 75 and 60 bpm, 1.1e is at 375 ms and 1.1& at 500. Straight at 120, those are steps 3 and 4.
test "a swung limb moves just as it would for straight strokes at the same times" {
  swinging = by_right_hand(swung(bar_of(60, [(:ride, "xxx")]), 75))
  var even = Song { ..bar_of(120, []), pattern: Pattern(:four_four, 2) }
  even.pattern.write_row(:ride, "x..xx")
  for ms in 0..1000 by 5 {
    (eighth, within) = (F64(ms / 500 * 2), F64(ms % 500))
    position =
      eighth + (if within < 375.0 { within / 375.0 } else { 1.0 + (within - 375.0) / 125.0 })
    pose = pose_at(swinging, :right_hand, position)
    expected = pose_at(by_right_hand(even), :right_hand, F64(ms) / 125.0)
    expect pose.lift.is_near(expected.lift, 1e-6) and (pose.tip - expected.tip).length() < 1e-6
    expect nod_at(swinging.song, position).is_near(nod_at(bar_of(60, []), F64(ms) / 250.0), 1e-6)
  }
}
