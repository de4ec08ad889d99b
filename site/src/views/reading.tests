// Helpers with which the page tests read the page.
import test_tabs { BrowserTab, css }

// A row of the grid as it shows, with a dot for each empty cell.
pub fn row(tab: BrowserTab, piece: Str) -> Text {
  cells = tab.texts(css(".cell[aria-label^='{piece} ']"))
  cells.map(text => if text.is_empty() { "." } else { text }).join("")
}
