import test_tabs { css, open_tab }
import ./reading { place_of, row }

with test_tabs

// A foot's recovery is 210 ms for a beginner, and 15,000 / 210 is 71.4.
test "a beginner's top tempo is lower" {
  tab = open_tab("/")
  tab.click("Beginner")
  expect tab.texts(css(".figure")) == ["71 bpm"]
  expect tab.is_visible("Plays sixteenths up to 93 bpm with one hand, and 71 with one foot.")
}

test "on a left-handed kit, the limbs trade parts" {
  tab = open_tab("/")
  expect tab.texts(css(".workload li"))[2..] == ["left foot 0", "right foot 7"]
  tab.click("Left-handed")
  expect place_of(tab, "Hi-hat") == "translate(62 -44)"
  expect row(tab, "Hi-hat") == "..R.R.R.R.R.✕.R.R.R.R.R.R......."
  expect tab.texts(css(".workload li"))
    == ["left hand 8", "right hand 16", "left foot 7", "right foot 0"]
}

test "with a double pedal, the left foot takes one of the rushed kicks" {
  tab = open_tab("/")
  expect tab.count(css(".second-pedal")) == 0
  tab.press_in("Double kick pedal", "space")
  expect tab.attribute(css(".second-pedal"), "transform") == "translate(-24 -55)"
  expect tab.texts("Kick 1.2a") == ["R"] and tab.texts("Kick 1.3") == ["L"]
  expect tab.count(css(".awkward")) == 0
  tab.click("Stadium")
  expect tab.is_checked("Double kick pedal") and tab.is_visible("Play")
}
