import test_tabs { BrowserTab, css, open_tab }
import ./reading { row }

with test_tabs

fn drag_over(tab: BrowserTab, squares: [Str]) {
  tab.point_at(squares[0], 10.0, 10.0)
  tab.pointer_down()
  for square in squares[1..] { tab.point_at(square, 10.0, 10.0) }
}

test "a brush changes a hit of another force, and removes one of its own" {
  tab = open_tab("/")
  tab.click("Ghost")
  tab.click("Snare 1.2")
  expect tab.attribute("Snare 1.2", "title") == "Ghost, right hand."
  tab.click("Snare 1.2")
  expect tab.texts("Snare 1.2") == [""]
}

test "a drag fills the squares that it passes, as one change, even if it ends where it began" {
  tab = open_tab("/")
  drag_over(tab, ["Hat pedal 1.1", "Hat pedal 1.2", "Hat pedal 1.1"])
  tab.pointer_up()
  expect row(tab, "Hat pedal") == "LLLLL" + ".".repeat(27)
  tab.click("Undo")
  expect row(tab, "Hat pedal") == ".".repeat(32) and tab.is_disabled("Undo")
}

test "a drag from a hit erases, and ends if it's let go outside the grid" {
  tab = open_tab("/")
  drag_over(tab, ["Kick 1.1", "Kick 1.4", css("h1")])
  tab.pointer_up()
  tab.hover("Kick 2.1")
  expect row(tab, "Kick") == "................R.R...R........."
}

test "Escape takes a drag back" {
  tab = open_tab("/")
  drag_over(tab, ["Ride 1.1", "Ride 1.2"])
  tab.press("escape")
  tab.point_at("Ride 1.3", 10.0, 10.0)
  tab.pointer_up()
  expect row(tab, "Ride") == ".".repeat(32) and tab.is_disabled("Undo")
}

test "the arrow keys go round the loop, and Enter writes a hit" {
  tab = open_tab("/")
  tab.press_in("Kick 1.1", "left")
  tab.press("down")
  tab.press("down")
  tab.press("enter")
  expect row(tab, "Hat pedal") == ".".repeat(31) + "L"
}

test "the arrow keys get to a step's count, where Enter freezes the drummer" {
  tab = open_tab("/")
  tab.press_in("Crash 1.1", "up")
  tab.press("left")
  tab.press("enter")
  expect tab.texts(css(".now .count")) == ["a"]
  tab.press("down")
  expect tab.is_focused("Crash 2.4a")
}

test "the arrow keys get to every button that Tab skips" {
  set_time_limit(120s)
  tab = open_tab("/")
  tab.type("Meter", "3/4")
  tab.type("Length", "1 bar")
  tab.focus(css(".grid [tabindex='0']"))
  tab.press("up")
  var reached = Set<Text>()
  for _ in 0..10 {
    for _ in 0..12 {
      reached.add(tab.name_of(css(":focus")))
      tab.press("right")
    }

    expect tab.is_focused(css(".grid [tabindex='0']"))
    tab.press("down")
  }

  expect reached.size == tab.count(css("button[tabindex='-1']")) + 1
}
