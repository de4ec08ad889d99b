// The song is saved, and comes back whole. links.tests and tabs.tests have the rest.
import test_tabs { open_blank_tab, open_tab }
import ./rules/helpers { rock_beat, walk }
import ./views/acting { choose_earlier_song, copy_link, enter, open_song, pick_groove }
import ./views/reading { drummer_and_kit, earlier_songs, figures, place_of, row, stored_song }

with test_tabs

test "the song is still there after a reload" {
  tab = open_tab("/")
  tab.click("Hat pedal 1.1")
  tab.click("Stadium")
  tab.type("Tempo", "77")
  tab.reload()
  expect tab.texts("Hat pedal 1.1") == ["L"] and tab.value("Tempo") == "77"
  expect place_of(tab, "Ride") == "translate(96 -72)"
}

// There's no time for the high tom, and either the floor tom or the ride could stand in for it.
test "the same hits are silent after a reload" {
  tab = open_tab("/")
  tab.click("Clear")
  tab.type("Tempo", "80")
  tab.click("Floor tom 1.1")
  pieces = ["Snare", "High tom", "Floor tom", "Ride"]
  for piece in pieces { tab.click("{piece} 1.1e") }
  for _ in 0..2 {
    expect pieces.map(piece => row(tab, piece).replace(".", "")) == ["L", "✕", "RR", "✕"]
    tab.reload()
  }
}

test "a damaged link or save opens the first song" {
  tab = open_blank_tab()
  tab.store(:local, "song", "nonsense")
  tab.visit("/?song=104~four")
  expect tab.is_visible("That link is damaged, so its song couldn't be opened.")
  expect tab.is_visible("31 of 32 played")
}

test "a saved song that can't be read is put aside before it's saved over" {
  tab = open_blank_tab()
  tab.store(:local, "song", `"104~five_four"`)
  tab.visit("/")
  tab.click("Stadium")
  expect tab.stored(:local, "song.unread") == `"104~five_four"`
}

test "my drummer comes back exactly from a reload, another tab, a link and Earlier songs" {
  set_time_limit(120s)
  tab = open_song(rock_beat(120))
  other = open_tab("/")
  tab.click("My own")
  enter(tab, "Left hand run", "100")
  enter(tab, "Left hand double", "120")
  tab.type("Travel pace", "Beginner")
  for choice in ["Crossed", "Virtuoso"] { tab.click(choice) }
  tab.reload()
  expect drummer_and_kit(tab) == ["Virtuoso", "Crossed", "Standard"]
  tab.click("My own")
  mine = "100/120 136/180 111/150 111/150 beginner"
  chosen: List<Text> = ["My own", "Crossed", "Standard"]

  for showing in [tab, other, open_tab(copy_link(tab), browser: "fresh")] {
    expect figures(showing) == mine and drummer_and_kit(showing) == chosen
  }

  pick_groove(tab, "Plain backbeat")
  tab.click("Clear")
  expect figures(tab) == mine and drummer_and_kit(tab) == chosen
  enter(tab, "Left hand run", "90")
  expect earlier_songs(tab) == ["120 bpm, 4/4, 14 hits"]
  choose_earlier_song(tab, 0)
  expect figures(tab) == mine and drummer_and_kit(tab) == chosen
}

test "the swing comes back from a reload, another tab, a link and Earlier songs" {
  set_time_limit(120s)
  (tab, other) = (open_song(walk(50)), open_tab("/"))
  enter(tab, "Swing", "66")
  tab.reload()
  for showing in [tab, other, open_tab(copy_link(tab), browser: "fresh")] {
    expect showing.value("Swing") == "66"
  }

  pick_groove(tab, "Plain backbeat")
  expect tab.value("Swing") == "50"
  choose_earlier_song(tab, 0)
  expect tab.value("Swing") == "66" and stored_song(tab) == walk(66)
  tab.click("Clear")
  expect tab.value("Swing") == "66"
}
