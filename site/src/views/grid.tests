import test_tabs { css, open_tab }
import ../rules/helpers { bar_of }
import ./acting { open_song }
import ./reading { row }

with test_tabs

test "the grid shows who plays each hit, and marks the one that nobody can" {
  tab = open_tab("/")
  expect row(tab, "Kick") == "R......RR.R.....R.R...R........."
  expect row(tab, "Hi-hat") == "..L.L.L.L.L.✕.L.L.L.L.L.L......."
  expect tab.attribute("Snare 1.2", "title") == "Accent, right hand."
  expect tab.attribute("Hi-hat 1.4", "title")
    == "Hit, silent. I only have two hands, and both are busy."
  expect tab.count(css(".cell.silent")) == 1
}

test "taking a hit out frees its hand, and putting it back takes the hand again" {
  tab = open_tab("/")
  tab.click("Crash 1.4")
  expect tab.texts("Hi-hat 1.4") == ["L"]
  tab.click("Crash 1.4")
  expect tab.texts("Hi-hat 1.4") == ["✕"]
}

test "an easy roll on the ride shows one hand, and no amber" {
  tab = open_song(bar_of(90, [(:ride, "x".repeat(16))]))
  expect row(tab, "Ride") == "R".repeat(16) and tab.count(css(".cell.awkward")) == 0
  tab.type("Tempo", "118")
  expect row(tab, "Ride") == "RL".repeat(8) and tab.count(css(".cell.awkward")) == 8
}
