// What becomes of the beat as meters are chosen on the page.
import random
import test_tabs { open_tab }
import ./rules/grooves { Groove }
import ./rules/helpers { pick, scattered }
import ./rules/pattern { Meter }
import ./rules/song { Song }
import ./views/acting { open_song, pick_groove, store_song }
import ./views/reading { row, saved_beat }

with test_tabs

test "arrowing through the meters and back leaves the beat as it was" {
  tab = open_tab("/")
  pick_groove(tab, "Plain backbeat")
  for _ in 0..2 { tab.press_in("Meter", "down") }
  expect tab.value("Meter") == "three_four" and row(tab, "Hi-hat") == "L.".repeat(12)
  expect saved_beat(tab).row(:hi_hat) == "X.x.X.x.X.x.".repeat(2)
  expect saved_beat(tab).row(:kick) == "x.......x.x." + "x.....x.x..."
  for _ in 0..2 { tab.press_in("Meter", "up") }
  for _ in 0..2 {
    expect saved_beat(tab) == Groove.backbeat.pattern() and row(tab, "Hi-hat") == "L.".repeat(16)
    tab.reload()
  }
}

test "each meter is a step for Undo, and after an edit the next starts from the beat that shows" {
  tab = open_tab("/")
  pick_groove(tab, "Plain backbeat")
  for meter in ["4/4 triplets", "3/4"] { tab.type("Meter", meter) }
  tab.click("Undo")
  expect tab.value("Meter") == "triplets" and saved_beat(tab).row(:hi_hat) == "X.x".repeat(8)
  tab.click("Undo")
  expect saved_beat(tab) == Groove.backbeat.pattern()

  tab.type("Meter", "4/4 triplets")
  tab.click("Crash 1.1")
  tab.type("Meter", "4/4")
  expect saved_beat(tab).row(:crash) == "x" + ".".repeat(31)
  expect saved_beat(tab).row(:hi_hat) == "X..x".repeat(8)
}

// What may come between two meters. The last three leave the song as it is.
type Interlude =
  | square
  | tempo
  | kit
  | undo
  | undo_and_redo
  | reload
  | other_tab
  | nothing
  | escape
  | same_drummer

test "meters that are chosen in a row all start from one beat, until anything else changes it" {
  set_time_limit(120s)
  interlude = each(Interlude.all)
  var rng = random.new(Int(interlude)), song = scattered(Int(interlude), 10, 60)
  song.pattern = song.pattern.with_bars(1)
  tab = open_song(song)
  var start = song.pattern
  for _ in 0..2 {
    for meter in [Meter.triplets, pick(edit rng, [Meter.three_four, :seven_eight])] {
      tab.type("Meter", meter.label)
      expect saved_beat(tab) == start.with_meter(meter)
    }

    tempo = 61 + rng.below(100)
    match interlude {
      :square => tab.press_in("Ride 1.1", "enter")
      :tempo => tab.type("Tempo", "{tempo}")
      :kit => tab.press_in("Move Ride", "left")
      :undo => tab.click("Undo")
      :undo_and_redo => for button in ["Undo", "Redo"] { tab.click(button) }
      :reload => tab.reload()
      :other_tab => store_song(tab, Song { ..song, pattern: saved_beat(tab), tempo })
      :nothing => {}
      :escape => tab.press("escape")
      :same_drummer => tab.click("Gigging")
    }

    if interlude is not :nothing | :escape | :same_drummer { start = saved_beat(tab) }
    tab.type("Meter", "4/4")
    expect saved_beat(tab) == start.with_meter(:four_four)
  }
}
