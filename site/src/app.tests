import test_tabs { css, open_blank_tab, open_tab }
import ./views/acting { enter }
import ./views/reading { row, shown_top_tempo }

with test_tabs

test "the example in README.md runs as it's shown" {
  tab = open_tab("/")
  tab.click("Clear")
  enter(tab, "Beats per minute", "120")
  for step in ["1.1", "1.1e", "1.1&"] { tab.click("Kick {step}") }
  expect row(tab, "Kick").starts_with("R✕R.") and shown_top_tempo(tab) == "111 bpm"
  expect tab.is_visible(
    "My right foot needs 135 ms between strokes, and has only 125."
      + " That would be a third stroke in a row."
  )
  tab.click("Double kick pedal")
  expect row(tab, "Kick").starts_with("RLR.")
  expect tab.is_visible("That sits well. I could play it all night.")
}

test "it fits a phone, where a tap writes a hit and a remark brings its square into sight" {
  tab = open_blank_tab()
  tab.add_touch_screen()
  tab.resize(390, 800)
  tab.visit("/")
  expect not tab.overflows_horizontally(css("html"))
  tab.tap("Hat pedal 1.1")
  expect tab.texts("Hat pedal 1.1") == ["L"]
  tab.tap("Show Hi-hat at 1.4")
  expect tab.bounding_box(css("#stage")).y > -1.0 and tab.bounding_box("Hi-hat 1.4").x < 350.0
}

test "on a phone, the top buttons are on one row" {
  tab = open_blank_tab()
  tab.add_touch_screen()
  tab.resize(each(320, 390, 541), 800)
  tab.visit("/")
  boxes = ["Undo", "Redo", "Grooves", "Earlier songs", "Copy link"].map(it => tab.bounding_box(it))
  expect boxes.all(
    box => box.y.is_near(boxes[0].y, 2.0) and box.height.is_near(boxes[0].height, 2.0)
  )
  tab.tap("My own")
  expect not tab.overflows_horizontally(css("html"))
}

test "the swing is next to the tempo, fits a phone, and leaves the squares where they are" {
  tab = open_blank_tab()
  tab.add_touch_screen()
  width = each(320, 390, 441, 681, 1280)
  tab.resize(width, 800)
  tab.visit("/")
  (swing, tempo) = (tab.bounding_box("Swing"), tab.bounding_box("Beats per minute"))
  expect 0.0 < swing.x < F64(width) - swing.width
  expect swing.y.is_near(tempo.y + (if width > 440 { 0.0 } else { tempo.height + 8.0 }), 1.0)
  expect not tab.overflows_horizontally(css("html"))

  squares = ["Kick 1.1", "Kick 1.1e", "Kick 1.1&"]
  before = squares.map(square => tab.bounding_box(square).x)
  enter(tab, "Swing", "75")
  expect squares.map(square => tab.bounding_box(square).x) == before
}

test "a hint says that the grid scrolls, just when it does" {
  (width, length, scrolls) =
    each((390, "1 bar", true), (844, "2 bars", true), (844, "1 bar", false))
  tab = open_blank_tab()
  tab.add_touch_screen()
  tab.resize(width, 800)
  tab.visit("/")
  tab.type("Length", length)
  expect tab.overflows_horizontally(css(".scroller")) == scrolls
  expect tab.bounding_box(css(".frame")).height - tab.bounding_box(css(".scroller")).height
    == (if scrolls { 22.0 } else { 0.0 })
}

test "random use doesn't break it" {
  set_time_limit(120s)
  open_tab("/").run_random_steps(60)
}
