import test_tabs { css, open_tab }
import ../rules/helpers { bar_of, rock_beat }
import ./acting { drag_on_stage, link_to, open_song }
import ./reading { least_pedal_gap, place_of, row, shown_top_tempo }

with test_tabs

// The demo's hardest move is a double on the kick. A foot's recovery is 210 ms for a beginner, and
// 15,000 / 210 is 71.4.
test "a beginner's top tempo is lower" {
  tab = open_tab("/")
  tab.click("Beginner")
  expect shown_top_tempo(tab) == "95 bpm"
  expect tab.is_visible("Plays sixteenths up to 93 bpm with one hand, and 71 with one foot.")
  expect tab.is_visible("Doubles go up to 120 and 95.")
}

test "on a left-handed kit, the limbs trade parts" {
  tab = open_tab("/")
  expect tab.texts(css(".workload li"))[2..] == ["left foot 0", "right foot 7"]
  tab.click("Left-handed")
  expect place_of(tab, "Hi-hat") == "translate(62 -44)"
  expect row(tab, "Hi-hat") == "..R.R.R.R.R.✕.R.R.R.R.R.R......."
  expect tab.texts(css(".workload li"))
    == ["left hand 8", "right hand 16", "left foot 7", "right foot 0"]
}

test "with Crossed, the hand on the kick's side has the hi-hat, on top, and nothing is amber" {
  (layout, over, under, top_arm) =
    each(("Standard", "R", "L", "right"), ("Left-handed", "L", "R", "left"))
  tab = open_song(rock_beat(120))
  tab.click(layout)
  expect tab.attribute("Open-handed", "aria-pressed") == "true"
  expect row(tab, "Hi-hat") == "{under}.".repeat(8) and shown_top_tempo(tab) == "150 bpm"
  tab.click("Crossed")
  expect row(tab, "Hi-hat") == "{over}.".repeat(8)
  expect row(tab, "Snare") == "....{under}.......{under}..."
  expect tab.count(css(".awkward")) == 0 and shown_top_tempo(tab) == "150 bpm"
  expect tab.count(css("g:has(> .arm) + g.limb-{top_arm}_hand > .arm")) == 1
  tab.click("Undo")
  expect row(tab, "Hi-hat") == "{under}.".repeat(8)
}

test "with a double pedal, the left foot takes one of the rushed kicks" {
  tab = open_tab("/")
  tab.type("Tempo", "128")
  expect tab.count(css(".second-pedal")) == 0 and tab.count(css(".cell.awkward")) == 2
  tab.press_in("Double kick pedal", "space")
  expect tab.attribute(css(".second-pedal"), "transform") == "translate(-24 -55)"
  expect tab.texts("Kick 1.2a") == ["R"] and tab.texts("Kick 1.3") == ["L"]
  expect tab.name_of(css(".cell.awkward")) == "Floor tom 2.4&"
  tab.click("Stadium")
  expect tab.is_checked("Double kick pedal") and tab.is_visible("Play")
}

test "the double pedal moves the hat pedal out of its way, in the same step for Undo" {
  tab = open_tab("/")
  tab.click("Hat pedal 1.1")
  drag_on_stage(tab, (-38.0, -45.0), (-24.0, -55.0))
  tab.pointer_up()
  expect place_of(tab, "Hat pedal") == "translate(-24 -55)"
  tab.click("Double kick pedal")
  expect place_of(tab, "Hat pedal") == "translate(-40 -55)" and tab.texts("Hat pedal 1.1") == ["L"]
  tab.click("Undo")
  expect place_of(tab, "Hat pedal") == "translate(-24 -55)"
  expect not tab.is_checked("Double kick pedal")
}

test "on a ready-made kit, it moves nothing" {
  tab = open_tab("/")
  layout = each("Standard", "Left-handed", "Stadium")
  tab.click(layout)
  tab.click("Double kick pedal")
  expect tab.attribute(layout, "aria-pressed") == "true" and least_pedal_gap(tab) >= 16.0
}

test "a song with overlapping pedals opens as it was written, from a link or a save" {
  tab = open_tab(link_to(bar_of(100, [])).replace("-38.-45~single", "-24.-55~double"))
  expect least_pedal_gap(tab) == 0.0
  tab.press_in("Move Ride", "right")
  tab.reload()
  expect tab.address() == "/" and least_pedal_gap(tab) == 0.0
  (pedal, end) = each(("Hat pedal", "translate(-41 -55)"), ("Kick", "translate(8 -55)"))
  tab.press_in("Move {pedal}", "shift+left")
  expect place_of(tab, pedal) == end and least_pedal_gap(tab) >= 16.0
}
