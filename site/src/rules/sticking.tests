import ./helpers { at, bar_of, phrase, strokes_of, with_speeds }
import ./model

test "a hand takes only one of two hits that fall together" {
  var sticking = Sticking(bar_of(60, [(:hi_hat, "x"), (:snare, "x")]))
  sticking.offer(at(0, :snare), :left_hand)
  sticking.offer(at(0, :hi_hat), :left_hand)
  expect sticking.strokes_at(0) == [Stroke { hit: at(0, :snare), limb: :left_hand }]
  expect sticking.silent_hits() == [at(0, :hi_hat)]
}

test "a hit keeps its first limb, and a rest gets none" {
  var sticking = Sticking(bar_of(60, [(:snare, "x")]))
  sticking.offer(at(0, :snare), :left_foot)
  sticking.offer(at(0, :snare), :left_hand)
  sticking.offer(at(0, :snare), :right_hand)
  sticking.offer(at(8, :snare), :right_hand)
  expect sticking.limbs.values() == [:left_hand]
}

// A hand recovers in 110 ms. A step is 110.3 ms at 136 bpm, and 109.5 ms at 137.
test "one hand plays sixteenths on one drum up to 136 bpm, and two of them up to 180" {
  (tempo, played) = each((136, 3), (137, 2), (180, 2), (181, 1))
  var sticking = Sticking(bar_of(tempo, [(:snare, "xx.............x")]))
  for step in each([0, 1, 15], [0, 15, 1]) { sticking.offer(at(step, :snare), :right_hand) }
  expect sticking.part_of(:right_hand).size == played
}

// Six steps take 300 ms, and this hand recovers in 375.
test "two strokes aren't a double if the way back round is no longer" {
  (tab, played) = each(("x...x", 2), ("x.....x", 1))
  var song = bar_of(300, [(:snare, tab)])
  song.pattern = song.pattern.with_meter(:three_four)
  song.drummer = with_speeds(song.drummer, :right_hand, 40, 250)
  var sticking = Sticking(song)
  for step in 0..12 { sticking.offer(at(step, :snare), :right_hand) }
  expect sticking.part_of(:right_hand).size == played
}

test "a limb has room for a hit just when the model does" {
  for seed in 0..2000 {
    song = phrase(seed, if seed % 2 == 0 { :feet } else { :hands }, 8)
    var sticking = Sticking(song)
    for hit, _ in song.pattern.hits {
      for limb in Limb.all {
        if sticking.limbs.has(hit) { break }
        is_fit = model.fits(song, strokes_of(sticking), Stroke { hit, limb })
        sticking.offer(hit, limb)
        expect sticking.limbs.has(hit) == is_fit
      }
    }
  }
}

// It's 124 cm from the floor tom to the crash, which takes 283 ms. That's a step at 53 bpm.
test "the way from the last step to the first counts too" {
  (tempo, played) = each((53, 2), (54, 1))
  var sticking = Sticking(bar_of(tempo, [(:crash, "x"), (:floor_tom, "...............x")]))
  sticking.offer(at(0, :crash), :right_hand)
  sticking.offer(at(15, :floor_tom), :right_hand)
  expect sticking.part_of(:right_hand).size == played
}
