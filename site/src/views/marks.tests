import test_tabs { BrowserTab, becomes_true, css, open_tab }
import ../rules/point { Point }

with test_tabs

fn stick_tip(tab: BrowserTab, hand: Str) -> Point {
  bead = css(".limb-{hand} .bead")
  [x, y] = ["cx", "cy"].filter_map(name => tab.attribute(bead, name)?.to_float())
    else panic("the stick has no tip")
  Point { x, y }
}

const crash = Point { x: -54.0, y: -84.0 }
const snare = Point { x: -1.0, y: -45.0 }

test "a remark's moment shows both hands busy, and a cross on the hi-hat" {
  tab = open_tab("/")
  tab.click("Show Hi-hat at 1.4")
  expect tab.texts(css(".now .count")) == ["4"]
  expect (stick_tip(tab, "left_hand") - crash).length() < 12.0
  expect (stick_tip(tab, "right_hand") - snare).length() < 5.0
  expect tab.count(css(".ripple")) == 2
  expect tab.attribute(css(".mark-silent .place"), "transform") == "translate(-62 -44)"

  tab.click("Show Hi-hat at 1.4")
  expect tab.count(css(".now, .ripple, .mark-silent")) == 0
}

test "the drummer sweats in an awkward passage, and not outside it" {
  tab = open_tab("/")
  tab.type("Tempo", "128")
  tab.click("Show Kick at 1.3")
  expect tab.attribute(css(".mark-awkward .place"), "transform") == "translate(24 -55)"
  expect tab.count(css(".sweat")) > 0
  tab.click("Show step 1.2")
  expect tab.count(css(".sweat, .mark-awkward")) == 0
}

// Both hands have more important hits on 1.4, and it's 73 cm from the snare to the ride.
test "an arrow shows the move that there's no time for" {
  tab = open_tab("/")
  tab.click("Ride 1.4e")
  expect tab.is_visible("My right hand needs 212 ms from snare to ride, and has only 144.")
  tab.click("Show Ride at 1.4e")
  expect tab.attribute(css(".arrow"), "transform") == "translate(-1.0 -45.0) rotate(65)"
}

test "the drummer plays along, and rests again afterward" {
  tab = open_tab("/")
  resting = stick_tip(tab, "left_hand")
  tab.click("Play")
  expect becomes_true(3s, () => (stick_tip(tab, "left_hand") - crash).length() < 20.0)
  tab.click("Stop")
  expect stick_tip(tab, "left_hand") == resting
}
