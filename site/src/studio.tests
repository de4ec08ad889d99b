// Undo, Redo, and drags that are called off.
import test_tabs { css, open_tab }
import ./views/acting { drag_on_stage }
import ./views/reading { place_of, row }

with test_tabs

test "Undo and Redo go through the changes one at a time" {
  tab = open_tab("/")
  expect tab.is_disabled("Undo") and tab.is_disabled("Redo")
  tab.click("Hat pedal 1.1")
  tab.type("Tempo", "90")
  tab.click("Undo")
  expect tab.value("Tempo") == "104" and tab.texts("Hat pedal 1.1") == ["L"]
  tab.press("ctrl+z")
  expect tab.texts("Hat pedal 1.1") == [""] and tab.is_disabled("Undo")
  tab.press("ctrl+shift+z")
  tab.click("Redo")
  expect tab.value("Tempo") == "90" and tab.texts("Hat pedal 1.1") == ["L"]
}

test "a whole drag is one change, and Escape calls it off" {
  tab = open_tab("/")
  drag_on_stage(tab, (58.0, -30.0), (80.0, -20.0))
  tab.point_at(css("#stage"), 90.0, -10.0)
  tab.pointer_up()
  drag_on_stage(tab, (90.0, -10.0), (110.0, 0.0))
  tab.press(each("escape", "ctrl+z"))
  tab.point_at(css("#stage"), 100.0, 10.0)
  tab.pointer_up()
  expect place_of(tab, "Floor tom") == "translate(90 -10)"
  tab.click("Undo")
  expect place_of(tab, "Floor tom") == "translate(58 -30)" and tab.is_disabled("Undo")
}

test "any drag that's called off leaves the page as it was, however it goes on" {
  set_time_limit(120s)
  (target, x, y) =
    each(("Ride 1.1", 10.0, 10.0), (css("#stage"), 58.0, -30.0), ("Tempo", 100.0, 16.0))
  tab = open_tab("/")
  before = (tab.screen(), place_of(tab, "Floor tom"))
  for key in ["escape", "ctrl+z"] {
    tab.point_at(target, x, y)
    tab.pointer_down()
    tab.point_at(target, x + 30.0, y)
    expect tab.is_enabled("Undo")
    tab.press(key)
    tab.point_at(target, x + 60.0, y)
    tab.pointer_up()
    expect (tab.screen().replace("[Redo]", "[Redo, disabled]"), place_of(tab, "Floor tom"))
      == before
  }
}

test "whatever a touch is dragging when it's cancelled, the page shows what a reload does" {
  set_time_limit(120s)
  (target, x, y) =
    each(("Ride 1.1", 10.0, 10.0), (css("#stage"), 58.0, -30.0), ("Tempo", 100.0, 16.0))
  tab = open_tab("/")
  tab.finger_down(target, x, y)
  tab.finger_move(target, x + 40.0, y)
  tab.cancel_touch()
  before = (tab.value("Beats per minute"), row(tab, "Ride"), place_of(tab, "Floor tom"))
  tab.reload()
  expect (tab.value("Beats per minute"), row(tab, "Ride"), place_of(tab, "Floor tom")) == before
}
