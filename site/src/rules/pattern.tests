expect [0, 5, 30].map(step => Meter.four_four.step_name(step)) == ["1.1", "1.2e", "2.4&"]
expect [1, 5, 12].map(step => Meter.triplets.step_name(step)) == ["1.1&", "1.2a", "2.1"]
expect [13, 14, 18].map(step => Meter.seven_eight.step_name(step)) == ["1.4e", "2.1", "2.2"]

test "a row reads back as it was written, up to the end of the loop" {
  var written = Pattern(:three_four, 1)
  written.write_row(:snare, "X.o.x......xxxxx")
  expect written.row(:snare) == "X.o.x......x"
  expect written.hits.size == 4
}
