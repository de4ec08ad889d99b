import ./helpers { at, bar_of }

test "a hand takes only one of two hits that fall together" {
  var sticking = Sticking(bar_of(60, [(:hi_hat, "x"), (:snare, "x")]))
  sticking.offer(at(0, :snare), :left_hand)
  sticking.offer(at(0, :hi_hat), :left_hand)
  expect sticking.strokes_at(0) == [Stroke { hit: at(0, :snare), limb: :left_hand }]
  expect sticking.silent_hits() == [at(0, :hi_hat)]
}

test "a hit keeps its first limb, and a rest gets none" {
  var sticking = Sticking(bar_of(60, [(:snare, "x")]))
  sticking.offer(at(0, :snare), :left_foot)
  sticking.offer(at(0, :snare), :left_hand)
  sticking.offer(at(0, :snare), :right_hand)
  sticking.offer(at(8, :snare), :right_hand)
  expect sticking.limbs.values() == [:left_hand]
}

// A hand recovers in 110 ms. A step is 110.3 ms at 136 bpm, and 109.5 ms at 137.
test "one hand plays sixteenths on one drum up to 136 bpm" {
  (tempo, played) = each((136, 2), (137, 1))
  var sticking = Sticking(bar_of(tempo, [(:snare, "xx")]))
  for step in 0..2 { sticking.offer(at(step, :snare), :right_hand) }
  expect sticking.part_of(:right_hand).size == played
}

// It's 124 cm from the floor tom to the crash, which takes 283 ms. That's a step at 53 bpm.
test "the way from the last step to the first counts too" {
  (tempo, played) = each((53, 2), (54, 1))
  var sticking = Sticking(bar_of(tempo, [(:crash, "x"), (:floor_tom, "...............x")]))
  sticking.offer(at(0, :crash), :right_hand)
  sticking.offer(at(15, :floor_tom), :right_hand)
  expect sticking.part_of(:right_hand).size == played
}
