import test_tabs { css, open_blank_tab, open_tab }

with test_tabs

test "it fits a phone, where a tap writes a hit and a remark brings its square into sight" {
  tab = open_blank_tab()
  tab.add_touch_screen()
  tab.resize(390, 800)
  tab.visit("/")
  expect not tab.overflows_horizontally(css("html"))
  tab.tap("Hat pedal 1.1")
  expect tab.texts("Hat pedal 1.1") == ["L"]
  tab.tap("Show Hi-hat at 1.4")
  expect tab.bounding_box(css("#stage")).y > -1.0 and tab.bounding_box("Hi-hat 1.4").x < 350.0
}

test "random use doesn't break it" {
  set_time_limit(120s)
  open_tab("/").run_random_steps(60)
}
