import ./helpers { Tangle }
import ./model

test "reach and travel time are the model's" (tangle: Tangle, limb: Limb, from: Hit, to: Hit) {
  song = tangle.song(0)
  expect song.kit.can_reach(limb, to.piece) == model.reaches(song, limb, to.piece)
  expect song.travel_ms(limb, from.piece, to.piece) == model.needs_ms(song, limb, from, to)
}
