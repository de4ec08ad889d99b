import test_tabs { BrowserTab, css, open_blank_tab, open_tab, role, wait }
import ../rules/grooves { Groove }
import ./acting { choose_earlier_song, pick_groove }
import ./reading { drummer_and_kit, earlier_songs, stored_song }

with test_tabs

test "an empty list says what it's for" {
  tab = open_tab("/")
  tab.press_in("Earlier songs", "enter")
  expect tab.texts(role(:menu))
    == ["Nothing here yet. When a groove, Clear or a link replaces your song, it's kept here."]
  tab.press(each("escape", "space"))
  expect tab.count(role(:menu)) == 0 and tab.is_visible("Play")
}

test "an entry shows its tempo, meter, hits and time, and the keys can choose it" {
  tab = open_blank_tab()
  tab.set_time_zone("Asia/Tokyo")
  tab.visit("/")
  tab.type("Length", "1 bar")
  pick_groove(tab, "Tom groove in seven")
  tab.type("Length", "1 bar")
  wait(26h)
  tab.click("Clear")
  tab.reload()
  tab.press_in("Earlier songs", "enter")
  expect tab.texts(role(:menuitem))
    == ["116 bpm, 7/8, 17 hits Mar 2, 2027, 8:00 PM", "104 bpm, 4/4, 15 hits Mar 1, 2027, 6:00 PM"]

  tab.press("down")
  tab.press(each("enter", "space"))
  expect tab.value("Tempo") == "104"
    and tab.is_visible("14 of 15 played")
    and tab.is_visible("Play")
}

test "browsing the grooves pushes nothing out" {
  set_time_limit(120s)
  tab = open_tab("/")
  tab.click("Hat pedal 1.1")
  for _ in 0..3 {
    for groove in Groove.all { pick_groove(tab, groove.label) }
  }

  tab.click("Clear")
  expect earlier_songs(tab) == ["104 bpm, 4/4, 33 hits"]
}

fn write_and_clear(tab: BrowserTab, tempo: Int) {
  tab.type("Tempo", "{tempo}")
  tab.click("Hat pedal 1.1")
  tab.click("Clear")
}

fn tempos_down(from: Int, to: Int) -> List<Text> {
  List.filled_by(from - to + 1, index => "{from - index} bpm, 4/4, 1 hit")
}

test "the list has the latest 20 songs, each once, and a tap on a phone gets to the last" {
  set_time_limit(120s)
  tab = open_blank_tab()
  tab.add_touch_screen()
  tab.visit("/")
  for tempo in 61..=81 { write_and_clear(tab, tempo) }
  expect earlier_songs(tab) == tempos_down(81, 62)
  write_and_clear(tab, 70)
  full = tempos_down(70, 70) + tempos_down(81, 71) + tempos_down(69, 62)
  expect earlier_songs(tab) == full

  tab.resize(340, 600)
  tab.tap("Earlier songs")
  box = tab.bounding_box(role(:menu))
  expect box.x >= 0.0 and box.x + box.width <= 340.0 and box.y + box.height <= 600.0
  expect not tab.overflows_horizontally(css("html"))
  tab.tap(css(".earlier-song", showing: "62 bpm"))
  expect tab.value("Tempo") == "62" and earlier_songs(tab) == ["70 bpm, 4/4, 0 hits"] + full
}

test "a song that a groove replaced comes back whole after a reload, as one step for Undo" {
  tab = open_tab("/")
  tab.click("Hat pedal 1.1")
  tab.type("Tempo", "77")
  for choice in ["Stadium", "Beginner"] { tab.click(choice) }
  beat = tab.texts(css(".cell"))
  pick_groove(tab, "Plain backbeat")
  for choice in ["Standard", "Virtuoso"] { tab.click(choice) }
  tab.reload()
  expect earlier_songs(tab) == ["77 bpm, 4/4, 33 hits"]

  choose_earlier_song(tab, 0)
  expect tab.texts(css(".cell")) == beat and tab.value("Tempo") == "77"
  expect drummer_and_kit(tab) == ["Beginner", "Open-handed", "Stadium"]
  expect earlier_songs(tab) == ["112 bpm, 4/4, 26 hits", "77 bpm, 4/4, 33 hits"]

  tab.click("Undo")
  expect tab.is_visible("26 of 26 played") and tab.value("Tempo") == "112"
  expect drummer_and_kit(tab) == ["Virtuoso", "Open-handed", "Standard"] and tab.is_disabled("Undo")
}

test "a song isn't saved over until there's room to list it" {
  tab = open_tab("/")
  tab.type("Length", "1 bar")
  own = stored_song(tab)
  tab.set_storage_full(true)
  tab.click("Clear")
  tab.type("Tempo", "90")
  expect tab.has_text(css("body"), "Your changes couldn't be saved on this device.")
  expect stored_song(tab) == own and tab.is_visible("0 of 0 played")
  tab.set_storage_full(false)
  tab.type("Tempo", "80")
  tab.reload()
  expect tab.value("Tempo") == "80" and earlier_songs(tab) == ["104 bpm, 4/4, 15 hits"]
}

test "a list that can't be read is put aside, and a new one begins" {
  tab = open_blank_tab()
  tab.store(:local, "earlier-songs", "nonsense")
  tab.visit("/")
  tab.type("Length", "1 bar")
  tab.click("Clear")
  expect earlier_songs(tab) == ["104 bpm, 4/4, 15 hits"]
  expect tab.stored(:local, "earlier-songs.unread") == "nonsense"
}
