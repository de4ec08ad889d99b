import test_tabs { css, open_tab }

with test_tabs

// The demo's hardest move is a double on the kick, which a gigging drummer plays at up to 150.
test "the top tempo is the last at which no more hits fall silent" {
  tab = open_tab("/")
  expect tab.texts(css(".top p"))
    == ["150 bpm", "You have 46 bpm to spare.", "Not counting 1 hit that no tempo can save."]
  tab.click("Go to 150")
  expect tab.value("Beats per minute") == "150" and tab.is_visible("You're right at the limit.")
  expect tab.count(css(".cell.silent")) == 1
  tab.type("Tempo", "151")
  expect tab.is_visible("You're 1 bpm over.")
  expect tab.count(css(".cell.silent")) == 2
}

test "a tempo can be typed, and one that's out of range changes nothing" {
  tab = open_tab("/")
  tab.type("Beats per minute", "88")
  tab.press("enter")
  expect tab.value("Tempo") == "88"
  tab.type("Beats per minute", each("0", "301", "fast", ""))
  tab.click("Ghost")
  expect tab.is_visible("Choose a tempo from 40 to 300.")
  expect tab.value("Tempo") == "88" and tab.value("Beats per minute") == "88"
}

// 150 is 42% of the way from 40 to 300.
test "the slider's track turns red at the top tempo" {
  tab = open_tab("/")
  share = tab.bounding_box(css(".playable")).width / tab.bounding_box(css(".track")).width
  expect share.is_near(0.42, 0.002)
}

test "Escape calls off a drag of the slider, even if the mouse moves on" {
  tab = open_tab("/")
  tab.point_at("Tempo", 150.0, 16.0)
  tab.pointer_down()
  tab.press("escape")
  tab.point_at("Tempo", 152.0, 16.0)
  tab.pointer_up()
  expect tab.value("Beats per minute") == "104" and tab.value("Tempo") == "104"
  tab.press_in("Tempo", "right")
  expect tab.value("Beats per minute") == "105"
}
