expect [0, 5, 30].map(step => Meter.four_four.step_name(step)) == ["1.1", "1.2e", "2.4&"]
expect [1, 5, 12].map(step => Meter.triplets.step_name(step)) == ["1.1&", "1.2a", "2.1"]
expect [13, 14, 18].map(step => Meter.seven_eight.step_name(step)) == ["1.4e", "2.1", "2.2"]

test "a row reads back as it was written, up to the end of the loop" {
  var written = Pattern(:three_four, 1)
  written.write_row(:snare, "X.o.x......xxxxx")
  expect written.row(:snare) == "X.o.x......x"
  expect written.hits.size == 4
}

test "a second bar copies the first, and removing it leaves the first" {
  var written = Pattern(:three_four, 1)
  written.write_row(:kick, "X..o")
  expect written.with_bars(2).row(:kick) == "X..o........X..o........"
  expect written.with_bars(2).with_bars(1) == written
}

test "eighths become a shuffle in triplets, and the fourth beat is lost in 3/4" {
  var written = Pattern(:four_four, 2)
  written.write_row(:ride, "X.x.........o.o.X.x.")
  expect written.with_meter(:triplets).row(:ride) == "X.x......o.oX.x........."
  expect written.with_meter(:three_four).row(:ride) == "X.x.........X.x........."
}

test "a beat is unchanged by its own meter" (written: Pattern) {
  expect written.with_meter(written.meter) == written
}
