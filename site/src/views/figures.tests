import test_tabs { BrowserTab, css, open_tab }
import ../rules/helpers { bar_of }
import ./acting { enter, open_song }
import ./reading { figures, row, shown_top_tempo }

with test_tabs

fn open_kick_run() -> BrowserTab {
  tab = open_song(bar_of(120, [(:kick, "x".repeat(16))]))
  tab.click("My own")
  tab
}

test "My own starts from the drummer that was playing, and says how to measure its speeds" {
  tab = open_tab("/")
  expect not tab.has_text(css(".setup"), "metronome")
  tab.click("Beginner")
  tab.click("My own")
  expect figures(tab) == "93/120 93/120 71/95 71/95 beginner"
  expect tab.has_text(css(".setup"), "metronome")
  expect tab.attribute("My own", "aria-pressed") == "true"
  expect tab.attribute("Beginner", "aria-pressed") == "false"
}

test "a run that's raised takes its double with it, in one step for Undo" {
  tab = open_kick_run()
  expect figures(tab) == "136/180 136/180 111/150 111/150 gigging"
  enter(tab, "Right foot run", "160")
  expect figures(tab) == "136/180 136/180 111/150 160/160 gigging"
    and shown_top_tempo(tab) == "160 bpm"
  tab.click("Undo")
  expect figures(tab) == "136/180 136/180 111/150 111/150 gigging"
    and shown_top_tempo(tab) == "111 bpm"
}

test "a bad speed is refused with its range, and changes nothing" {
  tab = open_kick_run()
  enter(tab, "Right foot run", "247")
  expect shown_top_tempo(tab) == "247 bpm"
  for entry in ["39", "251", "fast", "", "120.5"] { enter(tab, "Right foot run", entry) }
  expect tab.has_text(css("body"), "Choose a run speed from 40 to 250.")
  for entry in ["246", "251", "fast"] { enter(tab, "Right foot double", entry) }
  expect tab.has_text(css("body"), "Choose a double speed from 247 to 250.")
  expect figures(tab) == "136/180 136/180 111/150 247/247 gigging"
    and shown_top_tempo(tab) == "247 bpm"
  tab.click("Undo")
  expect shown_top_tempo(tab) == "111 bpm"
}

test "a weak left hand slows a roll, and in 3/4 takes every third stroke" {
  tab = open_song(bar_of(120, [(:snare, "x".repeat(16))]))
  expect row(tab, "Snare") == "RL".repeat(8) and shown_top_tempo(tab) == "272 bpm"
  tab.click("My own")
  for field in ["Left hand run", "Left hand double"] { enter(tab, field, "60") }
  expect shown_top_tempo(tab) == "136 bpm"
  tab.type("Meter", "3/4")
  tab.click("Go to 180")
  expect row(tab, "Snare") == "RRL".repeat(4)
}

// It's 40 cm from the snare to the high tom, which takes 56 ms, or 84 at a beginner's pace.
test "the pace changes the travel, and not the speeds" {
  song = bar_of(60, [(:ride, "xx"), (:snare, "x"), (:high_tom, ".x")])
  tab = open_song(song)
  tab.click("My own")
  expect shown_top_tempo(tab) == "90 bpm"
  tab.type("Travel pace", "Beginner")
  expect figures(tab) == "136/180 136/180 111/150 111/150 beginner"
    and shown_top_tempo(tab) == "77 bpm"
  tab.click("Undo")
  expect shown_top_tempo(tab) == "90 bpm"
}

test "a speed may have spaces round it" {
  tab = open_kick_run()
  enter(tab, "Left hand run", " 100 ")
  enter(tab, "Left hand double", " 150 ")
  expect figures(tab) == "100/150 136/180 111/150 111/150 gigging"
}
