import random
import test_tabs { BrowserTab, css, open_blank_tab, open_tab }
import ../rules/drummer { Drummer }
import ../rules/helpers { bar_of, pick }
import ../rules/kit { Piece, Spot }
import ../rules/song { Song }
import ../rules/song_code
import ./acting { enter, open_song, store_song }
import ./reading { row, shown_top_tempo }

with test_tabs

// The demo's hardest move is a double on the kick, which a gigging drummer plays at up to 150.
test "the top tempo is the last at which no more hits fall silent" {
  tab = open_tab("/")
  expect tab.texts(css(".top p"))
    == ["150 bpm", "You have 46 bpm to spare.", "Not counting 1 hit that no tempo can save."]
  tab.click("Go to 150")
  expect tab.value("Beats per minute") == "150" and tab.is_visible("You're right at the limit.")
  expect tab.count(css(".cell.silent")) == 1
  tab.type("Tempo", "151")
  expect tab.is_visible("You're 1 bpm over.")
  expect tab.count(css(".cell.silent")) == 2
}

test "a tempo can be typed, and one that's out of range changes nothing" {
  tab = open_tab("/")
  enter(tab, "Beats per minute", "88")
  expect tab.value("Tempo") == "88"
  tab.type("Beats per minute", each("0", "301", "fast", ""))
  tab.click("Ghost")
  expect tab.is_visible("Choose a tempo from 40 to 300.")
  expect tab.value("Tempo") == "88" and tab.value("Beats per minute") == "88"
}

// 150 is 42% of the way from 40 to 300.
test "the slider's track turns red at the top tempo" {
  tab = open_tab("/")
  share = tab.bounding_box(css(".playable")).width / tab.bounding_box(css(".track")).width
  expect share.is_near(0.42, 0.002)
}

test "Escape calls off a drag of the slider, even if the mouse moves on" {
  tab = open_tab("/")
  tab.point_at("Tempo", 150.0, 16.0)
  tab.pointer_down()
  tab.press("escape")
  tab.point_at("Tempo", 152.0, 16.0)
  tab.pointer_up()
  expect tab.value("Beats per minute") == "104" and tab.value("Tempo") == "104"
  tab.press_in("Tempo", "right")
  expect tab.value("Beats per minute") == "105"
}

fn open_on_phone() -> BrowserTab {
  tab = open_blank_tab()
  tab.add_touch_screen()
  tab.resize(390, 600)
  tab.visit("/")
  tab.focus("Tempo")
  tab
}

// How far along the slider a tempo is. Its thumb is 18 pixels wide.
fn place_for(tab: BrowserTab, tempo: Int) -> F64 {
  9.0 + (tab.bounding_box("Tempo").width - 18.0) * F64(tempo - 40) / 260.0
}

fn slide(tab: BrowserTab, from: Int, to: Int) {
  tab.finger_down("Tempo", place_for(tab, from), 16.0)
  tab.finger_move("Tempo", place_for(tab, to), 16.0)
  expect tab.value("Beats per minute") == "{to}"
}

fn scroll_from(tab: BrowserTab, tempo: Int) {
  top = tab.bounding_box("Tempo").y
  tab.finger_down("Tempo", place_for(tab, tempo), 16.0)
  tab.finger_move("Tempo", place_for(tab, tempo), -100.0)
  tab.finger_up()
  expect tab.bounding_box("Tempo").y < top
}

test "a touch that's cancelled, or turns into a scroll, leaves the tempo as it was" {
  tab = open_on_phone()
  if each(true, false) {
    slide(tab, 104, 190)
    tab.cancel_touch()
  } else {
    scroll_from(tab, 280)
  }

  for _ in 0..2 {
    expect tab.value("Beats per minute") == "104" and tab.value("Tempo") == "104"
    expect tab.is_disabled("Undo")
    tab.reload()
  }

  slide(tab, 104, 190)
  tab.finger_up()
  tab.reload()
  expect tab.value("Beats per minute") == "190"
}

type Touch = lifted | tapped | cancelled | scrolled

test "after any touches, what shows is saved, and only the finished ones are steps for Undo" {
  set_time_limit(120s)
  var rng = random.new(each(0..2)), tempos: List<Int> = [104]
  tab = open_on_phone()
  store_song(tab, bar_of(104, []))
  var touches = Touch.all[..] + Touch.all
  rng.shuffle(edit touches)
  for touch in touches {
    now = tempos[tempos.size - 1]
    to = pick(edit rng, [50, 110, 170, 230, 290].filter(it => (it - now).abs() > 50))
    match touch {
      :lifted | :cancelled => slide(tab, now, to)
      :tapped => tab.finger_down("Tempo", place_for(tab, to), 16.0)
      :scrolled => scroll_from(tab, to)
    }

    if touch is :lifted | :tapped {
      tab.finger_up()
      tempos.push(to)
    } else if touch == :cancelled {
      tab.cancel_touch()
    }

    expected = tempos[tempos.size - 1]
    expect tab.value("Beats per minute") == "{expected}" and tab.value("Tempo") == "{expected}"
    expect tab.stored(:local, "song") == "\"{song_code.write(bar_of(expected, []))}\""
  }

  for tempo in reverse tempos[..tempos.size - 1] {
    tab.tap("Undo")
    expect tab.value("Tempo") == "{tempo}"
  }

  expect tab.is_disabled("Undo")
}

test "a swing is a whole percent from 50 to 75, and each change is a step for Undo" {
  tab = open_tab("/")
  expect tab.value("Swing") == "50"
  for entry in ["58", "66"] { enter(tab, "Swing", entry) }
  enter(tab, "Swing", each("49", "76", "60.5", "lots", ""))
  expect tab.is_visible("Choose a swing from 50 to 75, as a whole percent.")
  expect tab.value("Swing") == "66"
  for swing in ["58", "50"] {
    tab.click("Undo")
    expect tab.value("Swing") == swing
  }

  expect tab.is_disabled("Undo")
}

test "the swing is disabled in triplets, and keeps its figure" {
  tab = open_tab("/")
  enter(tab, "Swing", "66")
  for meter in ["4/4 triplets", "4/4", "3/4", "7/8"] {
    tab.type("Meter", meter)
    expect tab.is_disabled("Swing") == (meter == "4/4 triplets") and tab.value("Swing") == "66"
  }
}

// At 75 the gap from 1.1a to 1.2 is a quarter of an eighth, and a double on the kick takes 100 ms.
test "the marks, the remarks and the top tempo follow the swing" {
  tab = open_tab("/")
  tab.click("Clear")
  for square in ["Kick 1.1a", "Kick 1.2"] { tab.click(square) }
  expect row(tab, "Kick").starts_with("...RR") and shown_top_tempo(tab) == "150 bpm"
  enter(tab, "Swing", "75")
  expect row(tab, "Kick").starts_with("...✕R") and shown_top_tempo(tab) == "75 bpm"
  expect tab.is_visible(
    "My right foot needs 100 ms for a double, and has only 72. That's too quick."
  )
}

test "a tempo and a swing may have spaces round them, but a tempo has no fraction" {
  tab = open_tab("/")
  enter(tab, "Beats per minute", " 88 ")
  enter(tab, "Swing", " 58 ")
  expect tab.value("Beats per minute") == "88" and tab.value("Swing") == "58"
  enter(tab, "Beats per minute", "90.5")
  expect tab.is_visible("Choose a tempo from 40 to 300.") and tab.value("Beats per minute") == "88"
}

// The hat pedal is on the kick's side, so the right foot has them both.
fn open_with_one_foot(song: Song) -> BrowserTab {
  var moved = copy song
  moved.kit.spots[Int(Piece.hat_pedal)] = Spot { x: 60, y: -30 }
  open_song(moved)
}

test "if even the lowest tempo is too fast, there's none to go to" {
  song = bar_of(90, [(:kick, "x"), (:hat_pedal, ".x")])
  tab = open_with_one_foot(Song { ..song, drummer: Drummer(:beginner) })
  expect tab.texts(css(".top p")) == ["<40 bpm", "Even the lowest tempo is too fast."]
  expect tab.count(css(".top button")) == 0
  expect tab.texts(css(".notes li")) == [
    "Hat pedal silent My right foot needs 597 ms from kick to hat pedal, and has only 166. 1.1e",
  ]
}

test "a second hit at once for one foot is silent, and isn't counted" {
  tab = open_with_one_foot(bar_of(90, [(:kick, "x"), (:hat_pedal, "x")]))
  expect tab.texts(css(".top p"))
    == ["300+ bpm", "Any tempo will do.", "Not counting 1 hit that no tempo can save."]
  expect tab.texts(css(".notes li"))
    == ["Hat pedal silent Only my right foot can reach it, and that's busy. 1.1"]
}
