import test_tabs { css, open_tab }
import ../rules/helpers { bar_of, rock_beat, swung }
import ./acting { open_song }
import ./reading { row, shown_top_tempo }

with test_tabs

test "the drummer explains the silent hit and the rushed ones" {
  tab = open_tab("/")
  tab.type("Tempo", "128")
  expect tab.texts(css(".tally span")) == ["31 of 32 played", "1 silent", "2 awkward"]
  expect tab.texts(css(".notes li")) == [
    "Hi-hat silent I only have two hands, and both are busy. 1.4",
    "Kick awkward My right foot needs 100 ms for a double, and has 117. That's tight. 1.3",
    "Floor tom awkward My right hand needs 206 ms from mid tom to floor tom, and has 234."
      + " That's tight. 2.4&",
  ]
}

test "the rushed passage is amber until the tempo comes down" {
  tab = open_song(rock_beat(140))
  expect tab.texts(css(".step.awkward .count")) == ["a", "3"]
  expect tab.name_of(css(".cell.awkward")) == "Kick 1.3"
  tab.type("Tempo", each("104", "120"))
  expect tab.count(css(".awkward")) == 0 and tab.texts(css(".tally span")) == ["14 of 14 played"]
  expect tab.is_visible("That sits well. I could play it all night.")
}

test "a swung ride over a backbeat sits well, until the right hand would be rushed" {
  song = swung(bar_of(96, [(:ride, "x".repeat(16)), (:snare, "....x.......x")]), 62)
  tab = open_song(song)
  expect row(tab, "Ride") == "R".repeat(16) and row(tab, "Snare") == "....L.......L..."
  expect tab.count(css(".awkward")) == 0 and shown_top_tempo(tab) == "136 bpm"
  expect tab.is_visible("That sits well. I could play it all night.")
  tab.type("Tempo", "117")
  expect row(tab, "Ride") == "LRLRRRLRLRLRRRLR"
  expect tab.texts(css(".tally span")) == ["18 of 18 played", "8 awkward"]
}

test "the rock beat loses a kick at 151, where its double is too quick" {
  tab = open_song(rock_beat(151))
  expect shown_top_tempo(tab) == "150 bpm"
  expect tab.texts(css(".notes li")) == [
    "Kick silent My right foot needs 100 ms for a double, and has only 99. That's too quick. 1.2a",
  ]
}

test "a hit that's too close to the next time round is marked" {
  tab = open_tab("/")
  tab.type("Tempo", "151")
  tab.click("Kick 2.4a")
  expect tab.texts("Kick 2.4a") == ["✕"]
  expect tab.is_visible(
    "My right foot needs 100 ms for a double as the loop comes round, and has only 99."
      + " That's too quick."
  )
}

test "a third kick spoils a double over the seam" {
  tab = open_song(bar_of(120, [(:kick, "x..............x")]))
  expect shown_top_tempo(tab) == "150 bpm" and tab.is_visible("2 of 2 played")
  tab.click("Kick 1.1e")
  expect shown_top_tempo(tab) == "111 bpm" and tab.is_visible("2 of 3 played")
  expect tab.has_text(css(".notes li"), "That would be a third stroke in a row.")
}

test "a fill up the toms has just one remark, on the hand that crosses over" {
  tab = open_song(bar_of(100, [(:floor_tom, "xx"), (:mid_tom, "..x"), (:high_tom, "...x")]))
  expect ["Floor tom", "Mid tom", "High tom"].map(piece => row(tab, piece).replace(".", ""))
    == ["RR", "L", "R"]
  expect shown_top_tempo(tab) == "126 bpm"
  expect tab.texts(css(".notes li"))
    == ["High tom awkward My right hand has to cross over the other. 1.1a"]
}

test "the stretches of a swung ride are one remark, and its tight doubles another" {
  tab = open_song(swung(bar_of(117, [(:ride, "x".repeat(16)), (:snare, "....x.......x")]), 62))
  expect tab.texts(css(".notes li p")) == [
    "My left hand only just reaches its edge.",
    "My right hand needs 83 ms for a double, and has 97. That's tight.",
  ]
  expect tab.texts(css(".notes li:first-child button"))
    == ["1.1", "1.1&", "1.2&", "1.3", "1.3&", "1.4&"]
  expect tab.texts(css(".notes li:last-child button")) == ["1.2", "1.4"]
}
