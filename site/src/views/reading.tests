// Helpers with which the page tests read the page. Those that act on it are in acting.tests.
import json
import test_tabs { BrowserTab, css }
import ../rules/pattern { Pattern }
import ../rules/song { Song }
import ../rules/song_code

// A row of the grid as it shows, with a dot for each empty cell.
pub fn row(tab: BrowserTab, piece: Str) -> Text {
  cells = tab.texts(css(".cell[aria-label^='{piece} ']"))
  cells.map(text => if text.is_empty() { "." } else { text }).join("")
}

pub fn place_of(tab: BrowserTab, piece: Str) -> Text? { tab.attribute("Move {piece}", "transform") }

// What each entry under Earlier songs says of its song, from the top down.
pub fn earlier_songs(tab: BrowserTab) -> List<Text> {
  tab.click("Earlier songs")
  summaries = tab.texts(css(".earlier-song b"))
  tab.press("escape")
  summaries
}

// The centimeters between the middles of the two closest pedals, as they're drawn.
pub fn least_pedal_gap(tab: BrowserTab) -> F64 {
  var pedals: List<Text> = ["Move Kick", "Move Hat pedal"], gaps = List<F64>()
  if tab.count(css(".second-pedal")) > 0 { pedals.push(css(".second-pedal")) }
  places = pedals.map(pedal => middle_of(tab, pedal) else panic("a pedal has a place"))
  for index, (x, y) in places {
    for (other_x, other_y) in places[..index] { gaps.push((x - other_x).hypot(y - other_y)) }
  }

  gaps.min() else panic("there are two pedals at least")
}

fn middle_of(tab: BrowserTab, target: Str) -> (F64, F64)? {
  transform = try tab.attribute(target, "transform")
  (x, y) = (try transform.strip_prefix("translate(")?.strip_suffix(")")).cut(' ')
  (try x.to_float(), try y?.to_float())
}

// My own's run and double for each limb, and then its pace.
pub fn figures(tab: BrowserTab) -> Text {
  speeds = ["Left hand", "Right hand", "Left foot", "Right foot"].map(
    limb => "{tab.value("{limb} run")}/{tab.value("{limb} double")}"
  )
  "{speeds.join(" ")} {tab.value("Travel pace")}"
}

pub fn shown_top_tempo(tab: BrowserTab) -> Text { tab.texts(css(".figure")).join("") }

pub fn drummer_and_kit(tab: BrowserTab) -> List<Text> {
  tab.texts(css(".setup [aria-pressed=true]"))
}

pub fn stored_song(tab: BrowserTab) -> Song? {
  song_code.parse(try json.try_decode<Text>(try tab.stored(:local, "song")))
}

pub fn saved_beat(tab: BrowserTab) -> Pattern {
  stored_song(tab)?.pattern else panic("nothing is saved")
}
