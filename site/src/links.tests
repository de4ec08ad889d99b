// Copying a link, opening one, and what that does to one's own song.
import test_tabs { css, open_tab }
import ./rules/grooves { Groove }
import ./rules/helpers { rock_beat }
import ./views/acting { link_to, link_to_a_song_at, pick_groove }
import ./views/reading {
  drummer_and_kit, earlier_songs, place_of, saved_beat, shown_top_tempo, stored_song,
}

with test_tabs

test "Copy link says that it has" {
  tab = open_tab("/")
  tab.click("Copy link")
  expect tab.is_visible("Link copied. Send it to your drummer.")
}

test "a link opens its song, and only replaces one's own once it's changed" {
  set_time_limit(120s)
  link = link_to_a_song_at("200")
  tab = open_tab("/")
  tab.type("Tempo", "77")
  tab.visit(link)
  expect tab.value("Tempo") == "200"
  tab.visit("/")
  expect tab.value("Tempo") == "77"
  tab.visit(link)
  expect not tab.has_text(css("body"), "This song has replaced your saved one.")
  tab.click("Stadium")
  expect tab.has_text(css("body"), "This song has replaced your saved one.")
  expect tab.address() == "/"
  tab.reload()
  expect tab.value("Tempo") == "200" and place_of(tab, "Ride") == "translate(96 -72)"
}

test "Undo goes from a link's song back to one's own" {
  link = link_to_a_song_at("200")
  tab = open_tab("/")
  tab.type("Tempo", "77")
  tab.visit(link)
  tab.click("Undo")
  expect tab.value("Tempo") == "77"
}

test "a link from before there were doubles opens with its skill, open-handed and straight" {
  rest = ".".repeat(16)
  rows = [
    rest,
    rest,
    "x.".repeat(8),
    rest,
    rest,
    "....x.......x...",
    rest,
    "x......xx.x.....",
    rest,
  ]
  spots = "-54.-84_66.-76_-62.-44_-17.-82_15.-85_-1.-45_58.-30_24.-55_-38.-45"
  tab = open_tab("/?song=120~four_four~1~{rows.join("_")}~{spots}~single~gigging")
  expect drummer_and_kit(tab) == ["Gigging", "Open-handed", "Standard"]
  expect shown_top_tempo(tab) == "150 bpm" and tab.value("Swing") == "50"
}

const where_to_find =
  "This song has replaced your saved one. You'll find yours under Earlier songs."

test "a change to a link's song lists one's own in every tab, and says so" {
  set_time_limit(120s)
  own = open_tab("/")
  own.click("Hat pedal 1.1")
  visiting = open_tab(link_to_a_song_at("200"))
  expect earlier_songs(own) == [] and earlier_songs(visiting) == []
  visiting.type("Tempo", "190")
  expect visiting.is_visible(where_to_find)
  visiting.type("Tempo", "180")
  for tab in [own, visiting] { expect earlier_songs(tab) == ["104 bpm, 4/4, 33 hits"] }
}

test "so does a link's song that comes back by Redo" {
  tab = open_tab("/")
  tab.type("Tempo", "77")
  tab.visit(link_to_a_song_at("200"))
  tab.click("Undo")
  expect earlier_songs(tab) == []
  tab.click("Redo")
  expect tab.is_visible(where_to_find) and earlier_songs(tab) == ["77 bpm, 4/4, 32 hits"]
}

test "clearing a link's song lists a saved groove only if its kit or drummer would be lost" {
  (choice, is_lost) = each(
    ("Stadium", true),
    ("Beginner", true),
    ("My own", true),
    ("Crossed", true),
    ("Standard", false),
  )
  tab = open_tab("/")
  tab.type("Tempo", "77")
  tab.click(choice)
  tab.visit(link_to_a_song_at("200"))
  tab.click("Clear")
  expect tab.has_text(css("body"), "This song has replaced your saved one.")
  expect tab.is_visible(where_to_find) == is_lost
  expect earlier_songs(tab).size == (if is_lost { 1 } else { 0 })
}

test "if the song that a link's replaces isn't listed, the notice says that Undo brings it back" {
  tab = open_tab("/")
  pick_groove(tab, "Plain backbeat")
  tab.visit(link_to(rock_beat(120)))
  tab.click("Clear")
  expect tab.is_visible(
    "This song has replaced your saved one. Undo brings yours back until you leave the page."
  )
  tab.click("Undo")
  expect tab.value("Tempo") == "120" and stored_song(tab) == rock_beat(120)
  tab.click("Undo")
  expect tab.value("Tempo") == "112" and saved_beat(tab) == Groove.backbeat.pattern()
}
