import test_tabs { css, open_tab }

with test_tabs

test "the drummer explains the silent hit and the rushed one" {
  tab = open_tab("/")
  expect tab.texts(css(".tally span")) == ["31 of 32 played", "1 silent", "1 awkward"]
  expect tab.texts(css(".notes li")) == [
    "Hi-hat silent I only have two hands, and both are busy. 1.4",
    "Kick awkward My right foot needs 135 ms between strokes, and has 144. That's tight. 1.3",
  ]
}

test "the rushed passage is amber until the tempo comes down" {
  tab = open_tab("/")
  expect tab.texts(css(".step.awkward .count")) == ["a", "3"]
  expect tab.name_of(css(".cell.awkward")) == "Kick 1.3"
  tab.type("Tempo", "80")
  expect tab.count(css(".awkward")) == 0
  tab.click("Crash 1.4")
  expect tab.is_visible("That sits well. I could play it all night.")
}

test "a hit that's too close to the next time round is marked" {
  tab = open_tab("/")
  tab.type("Tempo", "120")
  tab.click("Kick 2.4a")
  expect tab.texts("Kick 2.4a") == ["✕"]
  expect tab.is_visible(
    "My right foot needs 135 ms between strokes as the loop comes round, and has only 125."
  )
}
