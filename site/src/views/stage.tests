import test_tabs { css, open_tab }
import ../rules/helpers { bar_of }
import ./acting { drag_on_stage, open_song }
import ./reading { least_pedal_gap, place_of, row, shown_top_tempo }

with test_tabs

test "a cymbal that's dragged out of reach falls silent, and frees its hand" {
  tab = open_tab("/")
  expect not tab.is_visible("Out of reach")
  drag_on_stage(tab, (-60.0, -90.0), (-126.0, -116.0))
  expect tab.count(css(".reach")) == 2
  tab.pointer_up()
  expect place_of(tab, "Crash") == "translate(-120 -110)"
  expect tab.is_visible("Out of reach") and tab.count(css(".reach")) == 0
  expect row(tab, "Crash") == "✕...........✕..................."
  expect tab.texts("Hi-hat 1.4") == ["L"]
  expect tab.is_visible("I can't reach it. Drag it closer.")

  tab.point_at(css("#stage"), 0.0, -120.0)
  expect place_of(tab, "Crash") == "translate(-120 -110)"
}

test "the arrow keys move a piece" {
  tab = open_tab("/")
  tab.press_in("Move Ride", "right")
  tab.press("up")
  expect place_of(tab, "Ride") == "translate(70 -80)"
}

test "the keys show the reach as a drag does, and with Shift they're as fine" {
  tab = open_tab("/")
  tab.press_in("Move Ride", "shift+right")
  expect tab.count(css(".reach")) == 2 and place_of(tab, "Ride") == "translate(67 -76)"
  tab.focus("Play")
  expect tab.count(css(".reach")) == 0
}

test "a second finger doesn't disturb a drag" {
  tab = open_tab("/")
  tab.finger_down(css("#stage"), 58.0, -30.0)
  tab.finger_down(css("#stage"), -62.0, -44.0, finger: 2)
  tab.finger_move(css("#stage"), -100.0, -10.0, finger: 2)
  tab.finger_move(css("#stage"), 90.0, -10.0)
  tab.cancel_touch()
  expect place_of(tab, "Floor tom") == "translate(90 -10)"
  expect place_of(tab, "Hi-hat") == "translate(-62 -44)"
  expect tab.count(css(".held")) == 0
}

// The left foot has an eighth note for each trip. 17 cm takes 237 ms, and 16 cm would allow 129.
test "the hat pedal can't be put on the second kick pedal to raise the top tempo" {
  song = bar_of(100, [(:kick, "xxx.xxx.xxx.xxx."), (:hat_pedal, "...x...x...x...x")])
  tab = open_song(song)
  tab.click("Double kick pedal")
  expect shown_top_tempo(tab) == "126 bpm"
  drag_on_stage(tab, (-38.0, -45.0), (-24.0, -55.0))
  tab.pointer_up()
  expect place_of(tab, "Hat pedal") != "translate(-38 -45)"
  expect least_pedal_gap(tab) >= 16.0
  expect shown_top_tempo(tab) == "126 bpm"
}

test "the kick slides aside where its mirror would be on the hat pedal, or on itself" {
  tab = open_tab("/")
  tab.click("Double kick pedal")
  drag_on_stage(tab, (24.0, -55.0), (38.0, -45.0))
  tab.pointer_up()
  expect place_of(tab, "Kick") == "translate(38 -62)" and least_pedal_gap(tab) == 17.0
  drag_on_stage(tab, (38.0, -62.0), (0.0, -55.0))
  tab.pointer_up()
  expect place_of(tab, "Kick") == "translate(8 -55)" and least_pedal_gap(tab) == 16.0
}

test "the arrow keys keep the three pedals apart too" {
  (pedal, key, end) = each(
    ("Kick", "left", "translate(8 -55)"),
    ("Kick", "right", "translate(44 -61)"),
    ("Hat pedal", "shift+right", "translate(-35 -42)"),
  )
  tab = open_tab("/")
  tab.click("Double kick pedal")
  for _ in 0..6 {
    tab.press_in("Move {pedal}", key)
    expect least_pedal_gap(tab) >= 16.0
  }

  expect place_of(tab, pedal) == end
}
