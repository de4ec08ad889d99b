import test_tabs { css, open_tab, wait }
import ./rules/kit { Piece }
import ./sound/tone { Tone }

data FakeSpeaker {}

FakeSpeaker is Speaker {
  fn wake(self) {}
  fn is_ready(self) -> Bool { true }
  fn play(self, _tone: Tone, _at: Int) {}
  fn hush(self) {}
  fn delay(self) -> Int { 0 }
}

// When a piece has sounded, in milliseconds from the first tone.
fn times_of(piece: Piece) -> List<Int> {
  calls = Speaker.play.calls
  calls
    .filter(call => call.args.tone.piece == piece)
    .map(call => (call.args.at - calls[0].args.at) / 1000)
}

// At 100 bpm a step is 150 ms, and the loop is 4.8 s.
test "the loop sounds in time, without its marked hit" with test_tabs, Speaker = FakeSpeaker {} {
  tab = open_tab("/")
  tab.set_frame_rate(10)
  tab.type("Tempo", "100")
  tab.click("Play")
  wait(4.9s)
  expect times_of(:crash) == [0, 1800, 4800]
  expect times_of(:hi_hat) == [300, 600, 900, 1200, 1500, 2100, 2400, 2700, 3000, 3300, 3600]
  expect times_of(:kick) == [0, 1050, 1200, 1500, 2400, 2700, 3300, 4800]
  expect Speaker.play.calls.size == 31 + 2
}

test "each tone is that of the hand in the grid" with test_tabs, Speaker = FakeSpeaker {} {
  tab = open_tab("/")
  tab.click("Play")
  wait(700ms)
  tones = Speaker.play.calls.map(call => (call.args.tone.piece, call.args.tone.pitch))
  expect tab.texts("Hi-hat 1.2") == ["L"] and tones.has((:hi_hat, 0.975))
  expect tab.texts("Snare 1.2") == ["R"] and tones.has((:snare, 1.015))
}

test "Stop ends the sound, and Play starts from the top" with test_tabs, Speaker = FakeSpeaker {} {
  tab = open_tab("/")
  tab.type("Tempo", "100")
  tab.click("Play")
  wait(825ms)
  expect tab.texts(css(".now .count")) == ["2"]
  tab.click("Stop")
  sounded = Speaker.play.calls.size
  wait(2s)
  expect Speaker.play.calls.size == sounded and Speaker.hush.calls.size == 1
  expect tab.count(css(".now")) == 0
  tab.click("Play")
  wait(225ms)
  expect tab.texts(css(".now .count")) == ["1"]
}

test "slow motion plays the same hits, even in a hidden tab"
    with test_tabs, Speaker = FakeSpeaker {} {
  tab = open_tab("/")
  tab.type("Tempo", "150")
  tab.click("Slow motion")
  tab.click("Play")
  tab.hide()
  wait(3.2s)
  expect times_of(:kick) == [0, 2400, 3000]
}

test "it plays through the browser's own audio" with test_tabs {
  tab = open_tab("/")
  tab.click("Play")
  wait(2s)  // The page allows the audio up to a second to start.
  expect tab.count(css(".now")) == 1
  tab.click("Stop")
}

test "a new hit is heard at once, unless it can't be played"
    with test_tabs, Speaker = FakeSpeaker {} {
  tab = open_tab("/")
  tab.click("Hat pedal 1.2")
  tab.click("Hat pedal 1.2")
  tab.click("Ride 1.4")
  expect Speaker.play.calls.map(call => call.args.tone.piece) == [:hat_pedal]
}

test "a ghost note is softer than a hit, and an accent louder"
    with test_tabs, Speaker = FakeSpeaker {} {
  tab = open_tab("/")
  for brush in ["Ghost", "Hit", "Accent"] {
    tab.click(brush)
    tab.click("Kick 2.4")
  }

  expect Speaker.play.calls.map(call => call.args.tone.volume) == [0.22, 0.62, 1.0]
}
