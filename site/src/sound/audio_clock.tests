fn reading(page_ms: Int, audio_ms: Int) -> Reading {
  Reading { page: page_ms * 1000, audio: audio_ms * 1000 }
}

// The milliseconds that are heard between steps of 85, if one is sent at each of these readings.
fn gaps_as_heard(readings: [Reading]) -> List<Int> {
  var clock = AudioClock(reading(0, 0)), planned = 150_000, heard = List<Int>()
  for now in readings {
    planned = max(planned, clock.reschedule(planned, now))
    heard.push(max(clock.audio_time(planned), now.audio) / 1000)
    planned += 85_000
  }

  List.filled_by(heard.size - 1, index => heard[index + 1] - heard[index])
}

test "a coarse audio clock doesn't make the rhythm wobble" {
  expect gaps_as_heard([reading(0, 0), reading(85, 64), reading(170, 192)]) == [85, 85]
}

test "strokes aren't squeezed together after the audio has stopped for 50 ms" {
  expect gaps_as_heard([reading(0, 0), reading(85, 35), reading(170, 120)]) == [85, 85]
}

test "nor are they after the page has stalled" {
  expect gaps_as_heard([reading(300, 330), reading(300, 330)]) == [85]
}
