import test_tabs { css, open_tab }
import ./reading { place_of, row, shown_top_tempo }

with test_tabs

test "an empty grid says what to do, and Undo brings the beat back" {
  tab = open_tab("/")
  tab.click("Clear")
  expect tab.is_visible("Give me something to play. Click a few squares in the grid.")
  expect tab.texts(css(".top p")) == ["–", "There's nothing to play."]
  tab.click("Kick 1.1")
  expect tab.texts(css(".top p")) == ["300+ bpm", "Any tempo will do."]
  for _ in 0..2 { tab.click("Undo") }
  expect tab.is_visible("31 of 32 played")
}

test "the grid follows the loop's length and meter, even while a step is being looked at" {
  tab = open_tab("/")
  tab.click("Show step 2.4")
  tab.type("Length", "1 bar")
  expect row(tab, "Kick") == "R......RR.R....." and tab.count(css(".now")) == 0
  tab.type("Meter", "3/4")
  tab.type("Length", "2 bars")
  expect row(tab, "Kick") == "R......RR.R.R......RR.R."
}

test "a groove brings its tempo and keeps the kit, and a double pedal rescues the metal one" {
  tab = open_tab("/")
  tab.press_in("Move Ride", "right")
  tab.click("Grooves")
  tab.click("Double-kick metal")
  expect tab.value("Tempo") == "165" and place_of(tab, "Ride") == "translate(70 -76)"
  expect row(tab, "Kick") == "R✕".repeat(16)
  tab.click("Double kick pedal")
  expect row(tab, "Kick") == "RL".repeat(16)

  // The limit is now the seam, where the right hand has a beat for the 283 ms from ride to crash.
  expect shown_top_tempo(tab) == "212 bpm"
}

// With the other hand on the crash, one hand has an eighth note to get from the snare to the floor
// tom. That's 60 cm and 194 ms, and then 80 cm and 222 ms.
test "moving a drum further off lowers the top tempo" {
  tab = open_tab("/")
  tab.click("Clear")
  for square in ["Crash 1.1", "Snare 1.1", "Crash 1.1&", "Floor tom 1.1&"] { tab.click(square) }
  expect shown_top_tempo(tab) == "154 bpm"
  for _ in 0..5 { tab.press_in("Move Floor tom", "right") }
  expect shown_top_tempo(tab) == "135 bpm"
}

test "in the menu, Space picks a groove and doesn't start the loop" {
  tab = open_tab("/")
  tab.press_in("Grooves", "enter")
  expect tab.is_visible("Plain backbeat")
  tab.press("escape")
  expect not tab.is_visible("Plain backbeat")
  tab.press("enter")
  tab.press("down")
  tab.press("space")
  expect tab.value("Tempo") == "112" and tab.is_visible("Play")
}
