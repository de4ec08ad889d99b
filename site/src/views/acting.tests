// Helpers with which the page tests act on the page. Those that read it are in reading.tests.
import json
import test_tabs { BrowserTab, css, open_tab }
import ../rules/song { Song }
import ../rules/song_code

pub fn link_to(song: Song) -> Text { "/?song={song_code.write(song)}" }

pub fn open_song(song: Song) -> BrowserTab { open_tab(link_to(song)) }

// Presses Copy link, and returns the link in the form that `open_tab` takes.
pub fn copy_link(tab: BrowserTab) -> Text {
  tab.click("Copy link")
  query = tab.copied()?.cut('?').1 else panic("no link to a song was copied")
  "/?{query}"
}

// Saves a song as another tab would.
pub fn store_song(tab: BrowserTab, song: Song) {
  tab.store(:local, "song", json.encode(song_code.write(song)))
}

// Types in a field, and presses Enter.
pub fn enter(tab: BrowserTab, field: Str, entry: Str) {
  tab.type(field, entry)
  tab.press("enter")
}

// Presses at one point of the stage and moves to another, without letting go.
pub fn drag_on_stage(tab: BrowserTab, from: (F64, F64), to: (F64, F64)) {
  tab.point_at(css("#stage"), from.0, from.1)
  tab.pointer_down()
  tab.point_at(css("#stage"), to.0, to.1)
}

pub fn choose_earlier_song(tab: BrowserTab, index: Int) {
  tab.click("Earlier songs")
  tab.click(css(".earlier-song:nth-of-type({index + 1})"))
}

pub fn pick_groove(tab: BrowserTab, name: Str) {
  tab.click("Grooves")
  tab.click(name)
}

// A link that was copied in another browser, to the demo at this tempo.
pub fn link_to_a_song_at(tempo: Str) -> Text {
  sender = open_tab("/", browser: "sender")
  sender.type("Tempo", tempo)
  copy_link(sender)
}
