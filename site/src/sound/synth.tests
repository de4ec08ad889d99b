// How often the first tenth of a second rises through zero, as a pitch.
fn rough_hz(piece: Piece) -> Int {
  wave = samples(piece)
  var rises = 0
  for index in 1..sample_rate / 10 {
    if wave[index - 1] < 0.0 and wave[index] >= 0.0 { rises += 1 }
  }

  rises * 10
}

test "each piece can be heard, doesn't clip, and dies away" {
  wave = samples(Piece.all[each(0..Piece.all.size)])
  expect wave.any(sample => sample.abs() > 0.2)
  expect wave.all(sample => sample.abs() <= 1.0)
  expect wave[wave.size - 10..].all(sample => sample.abs() < 0.001)
}

test "the pieces rise in pitch from the kick to the hi-hat" {
  rising: List<Piece> = [:kick, :floor_tom, :mid_tom, :high_tom, :snare, :hi_hat]
  pitches = rising.map(rough_hz)
  expect pitches == pitches.sorted()
}
