// Helpers with which the page tests read the page.
import test_tabs { BrowserTab, css }

// A row of the grid as it shows, with a dot for each empty cell.
pub fn row(tab: BrowserTab, piece: Str) -> Text {
  cells = tab.texts(css(".cell[aria-label^='{piece} ']"))
  cells.map(text => if text.is_empty() { "." } else { text }).join("")
}

pub fn place_of(tab: BrowserTab, piece: Str) -> Text? { tab.attribute("Move {piece}", "transform") }

// Presses at one point of the stage and moves to another, without letting go.
pub fn drag_on_stage(tab: BrowserTab, from: (F64, F64), to: (F64, F64)) {
  tab.point_at(css("#stage"), from.0, from.1)
  tab.pointer_down()
  tab.point_at(css("#stage"), to.0, to.1)
}

// What each entry under Earlier songs says of its song, from the top down.
pub fn earlier_songs(tab: BrowserTab) -> List<Text> {
  tab.click("Earlier songs")
  summaries = tab.texts(css(".earlier-song b"))
  tab.press("escape")
  summaries
}

pub fn choose_earlier_song(tab: BrowserTab, index: Int) {
  tab.click("Earlier songs")
  tab.click(css(".earlier-song:nth-of-type({index + 1})"))
}

pub fn pick_groove(tab: BrowserTab, name: Str) {
  tab.click("Grooves")
  tab.click(name)
}
