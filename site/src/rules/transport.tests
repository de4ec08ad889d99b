import ./helpers { Tangle, at, bar_of, scattered }
import ./pattern { Hit }
import ./search
import ./top_tempo

test "each assigned hit sounds once in every loop, even at the top tempo" (tangle: Tangle) {
  var song = tangle.song(12)
  song.tempo = top_tempo.find(song).tempo else song.tempo
  sticking = search.work_out(song)
  var transport = Transport(0), sounded = List<Stroke>()
  for _ in 0..3 * song.pattern.length() { sounded.append(transport.advance(sticking).strokes) }
  expect sounded.size == 3 * sticking.limbs.size
  for hit, limb in sticking.limbs {
    expect sounded.count(stroke => stroke == Stroke { hit, limb }) == 3
  }
}

fn right_hand_on(hit: Hit) -> Sticking {
  var song = bar_of(120, [])
  song.pattern.set(hit, :normal)
  var sticking = Sticking(song)
  sticking.offer(hit, :right_hand)
  sticking
}

test "an edit can't make a hand jump, so the new hit waits for the next time round" {
  var transport = Transport(0)
  expect transport.advance(right_hand_on(at(0, :floor_tom))).strokes.size == 1
  edited = right_hand_on(at(1, :crash))
  for _ in 0..16 { expect transport.advance(edited).strokes == [] }
  tick = transport.advance(edited)
  expect (tick.strokes.size, tick.starts_at) == (1, 17 * 125_000)
}

test "a loop that's shortened under the playhead starts again" {
  var transport = Transport(0)
  for _ in 0..20 { _ = transport.advance(Sticking(scattered(0, 0, 120))) }
  expect transport.advance(Sticking(bar_of(120, []))).step == 0
}

test "a stall delays the next step" {
  var transport = Transport(500)
  transport.wait_until(100)
  expect transport.next_at == 500
  transport.wait_until(900)
  expect transport.advance(Sticking(bar_of(120, []))).starts_at == 900
}
