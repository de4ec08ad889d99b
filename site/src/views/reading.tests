// Helpers with which the page tests read the page.
import test_tabs { BrowserTab, css }

// A row of the grid as it shows, with a dot for each empty cell.
pub fn row(tab: BrowserTab, piece: Str) -> Text {
  cells = tab.texts(css(".cell[aria-label^='{piece} ']"))
  cells.map(text => if text.is_empty() { "." } else { text }).join("")
}

pub fn place_of(tab: BrowserTab, piece: Str) -> Text? { tab.attribute("Move {piece}", "transform") }

// Presses at one point of the stage and moves to another, without letting go.
pub fn drag_on_stage(tab: BrowserTab, from: (F64, F64), to: (F64, F64)) {
  tab.point_at(css("#stage"), from.0, from.1)
  tab.pointer_down()
  tab.point_at(css("#stage"), to.0, to.1)
}

// What each entry under Earlier songs says of its song, from the top down.
pub fn earlier_songs(tab: BrowserTab) -> List<Text> {
  tab.click("Earlier songs")
  summaries = tab.texts(css(".earlier-song b"))
  tab.press("escape")
  summaries
}

pub fn choose_earlier_song(tab: BrowserTab, index: Int) {
  tab.click("Earlier songs")
  tab.click(css(".earlier-song:nth-of-type({index + 1})"))
}

pub fn pick_groove(tab: BrowserTab, name: Str) {
  tab.click("Grooves")
  tab.click(name)
}

// The centimeters between the middles of the two closest pedals, as they're drawn.
pub fn least_pedal_gap(tab: BrowserTab) -> F64 {
  var pedals: List<Text> = ["Move Kick", "Move Hat pedal"], gaps = List<F64>()
  if tab.count(css(".second-pedal")) > 0 { pedals.push(css(".second-pedal")) }
  places = pedals.map(pedal => middle_of(tab, pedal) else panic("a pedal has a place"))
  for index, (x, y) in places {
    for (other_x, other_y) in places[..index] { gaps.push((x - other_x).hypot(y - other_y)) }
  }

  gaps.min() else panic("there are two pedals at least")
}

fn middle_of(tab: BrowserTab, target: Str) -> (F64, F64)? {
  transform = try tab.attribute(target, "transform")
  (x, y) = (try transform.strip_prefix("translate(")?.strip_suffix(")")).cut(' ')
  (try x.to_float(), try y?.to_float())
}

pub fn set_speed(tab: BrowserTab, field: Str, entry: Str) {
  tab.type(field, entry)
  tab.press("enter")
}

pub fn enter_swing(tab: BrowserTab, entry: Str) { set_speed(tab, "Swing", entry) }

// My own's run and double for each limb, and then its pace.
pub fn figures(tab: BrowserTab) -> Text {
  speeds = ["Left hand", "Right hand", "Left foot", "Right foot"].map(
    limb => "{tab.value("{limb} run")}/{tab.value("{limb} double")}"
  )
  "{speeds.join(" ")} {tab.value("Travel pace")}"
}
