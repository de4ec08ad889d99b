import test_tabs { css, open_tab }
import ./views/reading { drag_on_stage, place_of }

with test_tabs

test "Undo and Redo go through the changes one at a time" {
  tab = open_tab("/")
  expect tab.is_disabled("Undo") and tab.is_disabled("Redo")
  tab.click("Hat pedal 1.1")
  tab.type("Tempo", "90")
  tab.click("Undo")
  expect tab.value("Tempo") == "104" and tab.texts("Hat pedal 1.1") == ["L"]
  tab.press("ctrl+z")
  expect tab.texts("Hat pedal 1.1") == [""] and tab.is_disabled("Undo")
  tab.press("ctrl+shift+z")
  tab.click("Redo")
  expect tab.value("Tempo") == "90" and tab.texts("Hat pedal 1.1") == ["L"]
}

test "a whole drag is one change, and Escape calls it off" {
  tab = open_tab("/")
  drag_on_stage(tab, (58.0, -30.0), (80.0, -20.0))
  tab.point_at(css("#stage"), 90.0, -10.0)
  tab.pointer_up()
  drag_on_stage(tab, (90.0, -10.0), (110.0, 0.0))
  tab.press(each("escape", "ctrl+z"))
  tab.point_at(css("#stage"), 100.0, 10.0)
  tab.pointer_up()
  expect place_of(tab, "Floor tom") == "translate(90 -10)"
  tab.click("Undo")
  expect place_of(tab, "Floor tom") == "translate(58 -30)" and tab.is_disabled("Undo")
}

test "Space plays and stops, and leaves the square that was just clicked alone" {
  tab = open_tab("/")
  tab.click("Hat pedal 1.1")
  tab.press("space")
  expect tab.is_visible("Stop") and tab.texts("Hat pedal 1.1") == ["L"]
  tab.press_in("Stop", "space")
  expect tab.is_visible("Play")
}
