import random
import test_tabs { BrowserTab, css, open_blank_tab, open_tab, wait }
import ./rules/helpers { bar_of, dragged_kit, pick, scattered, walk }
import ./rules/kit { Piece }
import ./rules/model
import ./rules/pattern { Meter }
import ./rules/song { Song }
import ./sound/tone { Tone }
import ./views/acting { choose_earlier_song, enter, open_song, pick_groove, store_song }
import ./views/reading { row }

data FakeSpeaker {}

FakeSpeaker is Speaker {
  fn wake(self) {}
  fn is_ready(self) -> Bool { true }
  fn reschedule(self, planned: Int) -> Int { planned }
  fn play(self, _tone: Tone, _at: Int) {}
  fn hush(self) {}
  fn delay(self) -> Int { 0 }
}

// Frames make a test slow, and the sound doesn't need them.
fn open_to_listen(song: Song) -> BrowserTab {
  tab = open_song(song)
  tab.set_frame_rate(1)
  tab
}

// When the tones have sounded, or just one piece's, in milliseconds from the tone at `first`.
fn times_heard(piece: Piece? = none, first: Int = 0) -> List<Int> {
  calls = Speaker.play.calls[first..]
  calls
    .filter(call => piece is none or call.args.tone.piece == piece)
    .map(call => (call.args.at - calls[0].args.at) / 1000)
}

// At 100 bpm a step is 150 ms, and the loop is 4.8 s.
test "the loop sounds in time, without its marked hit" with test_tabs, Speaker = FakeSpeaker {} {
  tab = open_tab("/")
  tab.set_frame_rate(10)
  tab.type("Tempo", "100")
  tab.click("Play")
  wait(4.9s)
  expect times_heard(piece: :crash) == [0, 1800, 4800]
  expect times_heard(piece: :hi_hat)
    == [300, 600, 900, 1200, 1500, 2100, 2400, 2700, 3000, 3300, 3600]
  expect times_heard(piece: :kick) == [0, 1050, 1200, 1500, 2400, 2700, 3300, 4800]
  expect Speaker.play.calls.size == 31 + 2
}

test "each tone is that of the hand in the grid" with test_tabs, Speaker = FakeSpeaker {} {
  tab = open_tab("/")
  tab.click("Play")
  wait(700ms)
  tones = Speaker.play.calls.map(call => (call.args.tone.piece, call.args.tone.pitch))
  expect tab.texts("Hi-hat 1.2") == ["L"] and tones.has((:hi_hat, 0.975))
  expect tab.texts("Snare 1.2") == ["R"] and tones.has((:snare, 1.015))
}

test "Stop ends the sound, and Play starts from the top" with test_tabs, Speaker = FakeSpeaker {} {
  tab = open_tab("/")
  tab.type("Tempo", "100")
  tab.click("Play")
  wait(825ms)
  expect tab.texts(css(".now .count")) == ["2"]
  tab.click("Stop")
  sounded = Speaker.play.calls.size
  wait(2s)
  expect Speaker.play.calls.size == sounded and Speaker.hush.calls.size == 1
  expect tab.count(css(".now")) == 0
  tab.click("Play")
  wait(225ms)
  expect tab.texts(css(".now .count")) == ["1"]
}

test "slow motion plays the same hits, even in a hidden tab"
    with test_tabs, Speaker = FakeSpeaker {} {
  tab = open_tab("/")
  tab.type("Tempo", "150")
  tab.click("Slow motion")
  tab.click("Play")
  tab.hide()
  wait(3.2s)
  expect times_heard(piece: :kick) == [0, 2100, 2400, 3000]
}

test "the loop waits for as long as the speaker asks" with test_tabs, Speaker = FakeSpeaker {} {
  tab = open_to_listen(bar_of(100, [(:ride, "xxxxxxxxxxxxxxxx")]))
  tab.click("Play")
  wait(275ms)
  Speaker.reschedule.answer_next(Speaker.play.calls[0].args.at + 370_000)
  wait(300ms)
  expect times_heard(piece: :ride) == [0, 150, 370, 520]
}

test "it plays through the browser's own audio" with test_tabs {
  tab = open_tab("/")
  tab.click("Play")
  wait(2s)  // The page allows the audio up to a second to start.
  expect tab.count(css(".now")) == 1
  tab.click("Stop")
}

test "a new hit is heard at once, unless it can't be played"
    with test_tabs, Speaker = FakeSpeaker {} {
  tab = open_tab("/")
  tab.click("Hat pedal 1.2")
  tab.click("Hat pedal 1.2")
  tab.click("Ride 1.4")
  expect Speaker.play.calls.map(call => call.args.tone.piece) == [:hat_pedal]
}

test "a new hit that's still waiting for the audio isn't heard over the loop"
    with test_tabs, Speaker = FakeSpeaker {} {
  tab = open_tab("/")
  for _ in 0..4 { Speaker.is_ready.answer_next(false) }
  tab.click("Hat pedal 2.2")
  tab.click("Play")
  wait(500ms)
  expect times_heard(piece: :crash) == [0] and times_heard(piece: :hat_pedal) == []
}

test "a hit that's written during play waits for its step"
    with test_tabs, Speaker = FakeSpeaker {} {
  tab = open_tab("/")
  tab.set_frame_rate(10)
  tab.type("Tempo", "100")
  tab.click("Play")
  wait(300ms)
  tab.click("Hat pedal 1.2")
  tab.click("Ride 1.4")
  wait(2s)
  expect times_heard(piece: :hat_pedal) == [600]
  expect times_heard(piece: :ride) == [] and tab.texts("Ride 1.4") == ["✕"]
}

// A step is 150 ms. The hands trade pieces, so each has 72 cm to go, which takes 210 ms.
test "the hands miss a stroke if the kit is mirrored as they play"
    with test_tabs, Speaker = FakeSpeaker {} {
  tab = open_to_listen(bar_of(100, [(:ride, "xxxxxxxxxxxxxxxx"), (:snare, "xxxxxxxxxxxxxxxx")]))
  tab.click("Play")
  wait(275ms)
  expect times_heard(piece: :ride) == [0, 150]
  tab.click("Left-handed")
  wait(450ms)
  expect times_heard(piece: :ride) == [0, 150, 450, 600]
    and times_heard(piece: :snare) == times_heard(piece: :ride)
}

test "the strokes that they miss are marked, and make no ripples"
    with test_tabs, Speaker = FakeSpeaker {} {
  tab = open_to_listen(bar_of(100, [(:ride, "xxxxxxxxxxxxxxxx"), (:snare, "xxxxxxxxxxxxxxxx")]))
  tab.set_frame_rate(50)
  tab.click("Play")
  wait(275ms)
  tab.click("Left-handed")
  wait(250ms)
  expect row(tab, "Ride") == "LL✕" + "L".repeat(13)
  expect tab.count(css(".mark-silent")) == 2

  // These are from the step before.
  expect tab.count(css(".ripple")) == 2
  wait(1.5s)
  expect tab.count(css(".silent, .mark-silent")) == 0
}

test "both strokes of a double are heard" with test_tabs, Speaker = FakeSpeaker {} {
  tab = open_to_listen(bar_of(170, [(:ride, "x.x.x.x.x.x.x.x."), (:snare, "....xx")]))
  tab.click("Play")
  wait(1s)
  expect times_heard(piece: :snare) == [352, 441] and row(tab, "Snare") == "....LL.........."
}

// A step is 107 ms, which is enough for a double but not for a run.
test "whenever another song is opened, its double doesn't run on from the last one's"
    with test_tabs, Speaker = FakeSpeaker {} {
  set_time_limit(120s)
  (after, first_lap, shown) = each(
    (100ms, "0 2 3", "..RR"),
    (200ms, "0 1 3", "..✕R"),
    (300ms, "0 1 3", "..RR"),
    (400ms, "0 1", "..RR"),
  )
  tab = open_blank_tab()
  store_song(tab, bar_of(140, [(:kick, "..xx")]))
  tab.visit("/")
  tab.click("Clear")
  for step in ["1.1", "1.1e"] { tab.click("Kick {step}") }
  previews = Speaker.play.calls.size
  tab.set_frame_rate(20)
  tab.click("Play")
  wait(after)
  choose_earlier_song(tab, 0)
  wait(700ms - after)
  expect row(tab, "Kick").starts_with(shown)
  wait(2s)
  times = Speaker.play.calls[previews..].map(call => call.args.at)
  expect times.map(time => "{(time - times[0]) / 107_143}").join(" ") == "{first_lap} 18 19"
}

test "the end of the loop makes no ripples until it's been played"
    with test_tabs, Speaker = FakeSpeaker {} {
  tab = open_to_listen(bar_of(100, [(:snare, "...............x")]))
  tab.set_frame_rate(50)
  tab.click("Play")
  wait(200ms)
  expect tab.texts(css(".now .count")) == ["1"] and tab.count(css(".ripple")) == 0
  wait(2.4s)
  expect tab.count(css(".ripple")) == 1
}

// The side that sounded a piece on each step, counting from the first tone, or else a dot.
fn row_as_heard(song: Song, piece: Piece, laps: Int) -> Text {
  calls = Speaker.play.calls
  var heard = ""
  for step in 0..laps * song.pattern.length() {
    due = F64(calls[0].args.at) + F64(step) * 60e6 / F64(model.steps_per_minute(song))
    tones = calls
      .filter(call => call.args.tone.piece == piece and (F64(call.args.at) - due).abs() < 100.0)
      .map(call => if call.args.tone.pitch < 1.0 { "L" } else { "R" })
    heard.add(if tones.is_empty() { "." } else { tones.join("") })
  }

  heard
}

test "each written hit is either marked and silent, or sounded by the limb that the grid shows"
    with test_tabs, Speaker = FakeSpeaker {} {
  set_time_limit(120s)
  meter = Meter.all[each(0..4)]
  var rng = random.new(Int(meter)), song = scattered(Int(meter), 18, 120 + 40 * Int(meter))
  song.kit = dragged_kit(edit rng)
  song.pattern = song.pattern.with_meter(meter)
  for piece in Piece.all { song.pattern.set(Hit { step: 0, piece }, :normal) }

  tab = open_to_listen(song)
  tab.click("Play")
  lap = 1m * song.pattern.length() / model.steps_per_minute(song)
  wait(lap * 2 + 50ms)
  var played = 0
  for piece in Piece.all {
    shown = row(tab, piece.label)
    expect shown.chars.map(it => it == '.') == song.pattern.row(piece).chars.map(it => it == '.')
    expect row_as_heard(song, piece, 2) == shown.replace("✕", ".").repeat(2)
    played += shown.bytes.count(it => it is 'L' | 'R')
  }

  end = Speaker.play.calls[0].args.at + (lap * 2 - 10ms).micros()
  expect Speaker.play.calls.count(call => call.args.at < end) == 2 * played
  expect tab.count(css(".cell.silent")) == song.pattern.hits.size - played
}

test "through changes of kit and drummer, each hit under the playhead is either sounded or marked"
    with test_tabs, Speaker = FakeSpeaker {} {
  set_time_limit(120s)
  (seed, (percent, steps_sent)) = (each(0..3), each((12, 1), (30, 2)))
  var rng = random.new(seed)
  tab = open_to_listen(scattered(seed, percent, 100))
  tab.set_frame_rate(20)
  tab.click("Play")
  wait(225ms)
  for step in 1..50 {
    since_change = (step - 1) % (steps_sent + 2)
    if since_change == 0 {
      tab.click(pick(edit rng, [
        "Standard", "Left-handed", "Stadium", "Gigging", "Virtuoso", "My own", "Crossed",
      ]))
    }

    // The step that follows a change had already been sent, and on a dense beat so had the next.
    wait(150ms)
    if since_change < steps_sent { continue }
    due = Speaker.play.calls[0].args.at + step * 150_000
    heard = Speaker.play.calls.filter(call => call.args.at == due).map(call => call.args.tone.piece)
    shown = tab.texts(css(".now .cell")).map(text => text == "L" or text == "R")
    expect shown == Piece.all.map(piece => heard.has(piece))
    ringing = Speaker.play.calls.count(call => due - 150_000 <= call.args.at <= due)
    expect heard.size <= tab.count(css(".ripple")) <= ringing
  }
}

test "a ghost note is softer than a hit, and an accent louder"
    with test_tabs, Speaker = FakeSpeaker {} {
  tab = open_tab("/")
  for brush in ["Ghost", "Hit", "Accent"] {
    tab.click(brush)
    tab.click("Kick 2.4")
  }

  expect Speaker.play.calls.map(call => call.args.tone.volume) == [0.22, 0.62, 1.0]
}

test "swing makes each e and a late, and leaves the rest" with test_tabs, Speaker = FakeSpeaker {} {
  (swing, e, a) = each(("50", 250, 750), ("66", 330, 830), ("75", 375, 875))
  tab = open_to_listen(walk(50))
  enter(tab, "Swing", swing)
  tab.click("Play")
  wait(4.1s)
  expect times_heard() == [0, e, 500, a, 4000]
}

// The first tone comes 150 ms after Play. A stick's tip has a radius of 1.5 only when it's down.
test "the playhead and the drummer keep with a swung sound in slow motion"
    with test_tabs, Speaker = FakeSpeaker {} {
  set_time_limit(120s)
  tab = open_to_listen(walk(66))
  tab.set_frame_rate(100)
  tab.click("Slow motion")
  tab.click("Play")
  wait(150ms + 900ms)
  tip = css(".limb-right_hand .bead")
  expect row(tab, "Snare").starts_with(".R") and tab.texts(css(".now .count")) == ["1"]
  var landings = List<Int>()
  for ms in 910..1100 by 10 {
    wait(10ms)
    if tab.attribute(tip, "r")?.to_float() == 1.5 { landings.push(ms) }
    expect tab.texts(css(".now .count")) == [if ms < 990 { "1" } else { "e" }]
    expect tab.count(css(".ripple.limb-right_hand")) == (if ms < 990 { 0 } else { 1 })
  }

  expect landings == [990]
  tab.set_frame_rate(1)
  wait(2s)
  expect times_heard() == [0, 990, 1500, 2490]
}

test "a beat with no e and no a sounds the same at any swing"
    with test_tabs, Speaker = FakeSpeaker {} {
  tab = open_to_listen(walk(50))
  pick_groove(tab, "Plain backbeat")
  var heard = List<(List<Int>, List<Tone>)>()
  for swing in ["50", "75"] {
    enter(tab, "Swing", swing)
    first = Speaker.play.calls.size
    tab.click("Play")
    wait(4.4s)
    tab.click("Stop")
    heard.push((times_heard(first: first), Speaker.play.calls[first..].map(call => call.args.tone)))
  }

  expect heard[0].0.size == 26 + 2 and heard[0] == heard[1]
}

test "7/8 swings up to its last step, and triplets stay even"
    with test_tabs, Speaker = FakeSpeaker {} {
  (meter, snare, times) =
    each(("7/8", "1.4e", [0, 3330, 3500]), ("4/4 triplets", "1.1&", [0, 333, 4000]))
  tab = open_to_listen(bar_of(60, []))
  enter(tab, "Swing", "66")
  tab.type("Meter", meter)
  for square in ["Kick 1.1", "Snare {snare}"] { tab.click(square) }
  previews = Speaker.play.calls.size
  tab.click("Play")
  wait(4.1s)
  expect times_heard(first: previews) == times
}

// The next step to be sent is an "e" the first time, and an "&" the second.
test "the swing can change during play, and the loop keeps its place"
    with test_tabs, Speaker = FakeSpeaker {} {
  tab = open_to_listen(walk(50))
  tab.set_frame_rate(20)
  tab.click("Play")
  after = each(2200ms, 2350ms)
  wait(after)
  expect tab.texts(css(".now .count")) == ["3"]
  enter(tab, "Swing", "75")
  tab.set_frame_rate(1)
  wait(5s - after)
  expect times_heard() == [0, 250, 500, 750, 4000, 4375, 4500, 4875]
  expect Speaker.hush.calls.size == 0
}

// Sixteenths on the kick, under a full grid for the hands if it's dense. A step is 150 ms.
fn kick_run(is_dense: Bool) -> Song {
  var song = bar_of(100, [(:kick, "x".repeat(16))])
  for piece in Piece.all.filter(it => is_dense and it.pair() == :hands) {
    song.pattern.write_row(piece, "x".repeat(16))
  }

  song
}

// The first tone comes 150 ms after Play. So the change is made 200 ms before the one at 300.
test "a change is heard from 150 ms on, or on a dense beat from 300"
    with test_tabs, Speaker = FakeSpeaker {} {
  set_time_limit(120s)
  (is_dense, heard) = each((false, "0 150 600 750"), (true, "0 150 300 600"))
  tab = open_to_listen(kick_run(is_dense))
  tab.click("Play")
  wait(250ms)
  for square in ["Kick 1.1&", "Kick 1.1a"] { tab.click(square) }
  wait(1s)
  expect times_heard(piece: :kick)[..4].map(time => "{time}").join(" ") == heard
  expect row(tab, "Kick") == "RR.." + "R".repeat(12)
}

type Meanwhile = more_changes | undo | stop | shorter_loop | clear

// A page test's worker takes 10 ms.
test "whatever is done while a dense beat is being worked out, the page ends up as a reload shows it"
    with test_tabs, Speaker = FakeSpeaker {} {
  set_time_limit(120s)
  tab = open_to_listen(kick_run(true))
  tab.click("Play")
  wait(250ms)
  tab.click("Kick 1.4a")
  wait(5ms)
  expect row(tab, "Kick") == "R".repeat(16)
  kicks = match each(Meanwhile.all) {
    :more_changes => {
      for name in ["Kick 1.1", "Left-handed"] { tab.click(name) }
      "." + "L".repeat(14) + "."
    }
    :undo => {
      tab.click("Undo")
      "R".repeat(16)
    }
    :stop => {
      tab.click("Stop")
      "R".repeat(15) + "."
    }
    :shorter_loop => {
      tab.type("Meter", "3/4")
      "R".repeat(12)
    }
    :clear => {
      tab.click("Clear")
      ".".repeat(16)
    }
  }

  wait(20ms)
  before = (tab.texts(css(".cell")), tab.texts(css(".top, .notes, .workload")))
  expect row(tab, "Kick") == kicks
  tab.reload()
  expect (tab.texts(css(".cell")), tab.texts(css(".top, .notes, .workload"))) == before
}

// The first step that hasn't been sent is 1.2&, 1.2a or 1.4, and every limb struck on the one
// before.
test "a new swing on a full grid leaves no beat or & silent, wherever it lands"
    with test_tabs, Speaker = FakeSpeaker {} {
  set_time_limit(120s)
  tab = open_to_listen(scattered(0, 100, 120))
  tab.click("Play")
  after = each(540ms, 665ms, 1290ms)
  wait(after)
  enter(tab, "Swing", "75")
  wait(2.2s - after)
  times = times_heard()
  expect not times.has(1625)
  for eighth in 0..=8 { expect times.has(250 * eighth) }
}

test "Space plays and stops, and leaves the square that was just clicked alone" with test_tabs {
  tab = open_tab("/")
  tab.click("Hat pedal 1.1")
  tab.press("space")
  expect tab.is_visible("Stop") and tab.texts("Hat pedal 1.1") == ["L"]
  tab.press_in("Stop", "space")
  expect tab.is_visible("Play")
}
