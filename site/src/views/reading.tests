// Helpers with which the page tests read the page.
import test_tabs { BrowserTab, css }

// A row of the grid as it shows, with a dot for each empty cell.
pub fn row(tab: BrowserTab, piece: Str) -> Text {
  cells = tab.texts(css(".cell[aria-label^='{piece} ']"))
  cells.map(text => if text.is_empty() { "." } else { text }).join("")
}

pub fn place_of(tab: BrowserTab, piece: Str) -> Text? { tab.attribute("Move {piece}", "transform") }

// Presses at one point of the stage and moves to another, without letting go.
pub fn drag_on_stage(tab: BrowserTab, from: (F64, F64), to: (F64, F64)) {
  tab.point_at(css("#stage"), from.0, from.1)
  tab.pointer_down()
  tab.point_at(css("#stage"), to.0, to.1)
}
