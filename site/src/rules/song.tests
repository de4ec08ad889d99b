import ./helpers { Tangle }
import ./model

test "reach and travel time are the model's" (tangle: Tangle, limb: Limb, from: Hit, to: Hit) {
  song = tangle.song(0)
  expect song.kit.can_reach(limb, to.piece) == model.reaches(song, limb, to.piece)
  time = model.needs(song, limb, from, to)
  expect song.travel_ns(limb, from.piece, to.piece) == time.ms * 1_000_000 / time.per
  double = model.needs(song, limb, to, to, is_double: true)
  expect song.drummer.double_ns(limb) == double.ms * 1_000_000 / double.per
}
