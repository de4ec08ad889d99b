// Two tabs that share one saved song.
import random
import test_tabs { BrowserTab, open_tab }
import ./rules/grooves { Groove }
import ./rules/helpers { pick }
import ./rules/layouts { Layout }
import ./rules/song { Song }
import ./views/acting { choose_earlier_song, link_to, link_to_a_song_at, pick_groove }
import ./views/reading { earlier_songs, place_of, stored_song }

with test_tabs

test "two tabs build on each other's changes, and neither can undo the other's" {
  (first, second) = (open_tab("/"), open_tab("/"))
  first.type("Tempo", "77")
  second.click("Stadium")
  expect second.value("Tempo") == "77" and place_of(first, "Ride") == "translate(96 -72)"
  expect first.is_disabled("Undo")
}

test "Undo goes back to one's own song even if another tab has changed it since" {
  (own, visiting) = (open_tab("/"), open_tab(link_to_a_song_at("200")))
  own.type("Tempo", "88")
  visiting.click("Stadium")
  for _ in 0..2 { visiting.press("ctrl+z") }
  expect own.value("Tempo") == "88"
}

test "a tab that came from a damaged link doesn't save over another's work" {
  (own, damaged) = (open_tab("/"), open_tab("/?song=104~four"))
  own.type("Tempo", "88")
  damaged.click("Stadium")
  expect own.value("Tempo") == "88"
}

test "whatever two tabs have done, Undo brings back the song that a change saves over" {
  set_time_limit(480s)
  link = link_to(Song { pattern: Groove.demo.pattern(), kit: Layout.standard.kit(), tempo: 200 })
  tabs = [open_tab("/"), open_tab("/")]
  var rng = random.new(1), saved_tempo = 104
  for turn in 0..40 {
    tab = pick(edit rng, tabs)
    if rng.chance(0.4) {
      tab.visit(pick(edit rng, [link, "/", "/?song=104~four", tab.address()]))
      continue
    }

    is_visiting = tab.value("Tempo") == "200"
    tab.type("Tempo", "{50 + turn}")
    steps = if is_visiting { 2 } else { 1 }
    for _ in 0..steps { tab.press("ctrl+z") }
    expect tab.value("Tempo") == "{saved_tempo}"
    for _ in 0..steps { tab.press("ctrl+shift+z") }
    saved_tempo = 50 + turn
  }
}

type Turn = write | set_tempo | set_up | groove | clear | earlier | link | undo_and_redo | reload

const shared_song = Song { pattern: Groove.seven.pattern(), kit: Layout.stadium.kit(), tempo: 200 }

fn take_turn(tab: BrowserTab, turn: Turn, listed: Int, edit rng: random.Rng) {
  match turn {
    :write => tab.click("Ride 1.{1 + rng.below(3)}")
    :set_tempo => tab.type("Tempo", "{40 + rng.below(100)}")
    :set_up =>
      tab.click(pick(edit rng, ["Standard", "Stadium", "Beginner", "Gigging", "My own", "Crossed"]))
    :groove => pick_groove(tab, pick(edit rng, Groove.all).label)
    :clear => if tab.is_enabled("Clear") { tab.click("Clear") }
    :earlier => if listed > 0 { choose_earlier_song(tab, rng.below(listed)) }
    :link => tab.visit(link_to(shared_song))
    :undo_and_redo => if tab.address() != "/" {
      for key in ["ctrl+z", "ctrl+shift+z"] { tab.press(key) }
    }
    :reload => tab.reload()
  }
}

fn summary(song: Song) -> Text {
  "{song.tempo} bpm, {song.pattern.meter.label}, {song.pattern.hits.size.with_noun("hit", "hits")}"
}

// This has its own copy of the rule for what's listed, so don't merge the two.
test "whatever two tabs do, both list each song that's been replaced, and can bring it back" {
  set_time_limit(5m)
  tabs = [open_tab("/"), open_tab("/")]
  var rng = random.new(each(0..3)), expected = List<Song>()
  for _ in 0..40 {
    (which, turn) = (rng.below(2), pick(edit rng, Turn.all))
    (before, had_link) = (stored_song(tabs[which]), tabs[which].address() != "/")
    take_turn(tabs[which], turn, expected.size, edit rng)
    if before is some(lost) and stored_song(tabs[which]) is some(saved) and saved != lost {
      is_ready_made =
        lost.pattern.hits.size == 0 or Groove.all.map(it => it.pattern()).has(lost.pattern)
      is_listed = match turn {
        :groove | :clear =>
          not is_ready_made or lost.kit != saved.kit or lost.drummer != saved.drummer
        :earlier => true
        else => had_link
      }

      if is_listed { expected = [lost] + expected.filter(song => song != lost) }
    }

    expect earlier_songs(tabs[1 - which]) == expected.map(summary)
  }

  tabs[0].visit("/")
  choose_earlier_song(tabs[0], expected.size - 1)
  expect stored_song(tabs[1]) == expected.last()
}
