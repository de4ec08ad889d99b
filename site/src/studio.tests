import random
import test_tabs { BrowserTab, css, open_blank_tab, open_tab }
import ./rules/helpers { pick, rock_beat, scattered, walk }
import ./rules/pattern { Meter }
import ./views/acting {
  choose_earlier_song, copy_link, drag_on_stage, enter, link_to, open_song, pick_groove, store_song,
}
import ./views/reading {
  drummer_and_kit, earlier_songs, figures, place_of, row, shown_top_tempo, stored_song,
}

with test_tabs

test "Undo and Redo go through the changes one at a time" {
  tab = open_tab("/")
  expect tab.is_disabled("Undo") and tab.is_disabled("Redo")
  tab.click("Hat pedal 1.1")
  tab.type("Tempo", "90")
  tab.click("Undo")
  expect tab.value("Tempo") == "104" and tab.texts("Hat pedal 1.1") == ["L"]
  tab.press("ctrl+z")
  expect tab.texts("Hat pedal 1.1") == [""] and tab.is_disabled("Undo")
  tab.press("ctrl+shift+z")
  tab.click("Redo")
  expect tab.value("Tempo") == "90" and tab.texts("Hat pedal 1.1") == ["L"]
}

test "a whole drag is one change, and Escape calls it off" {
  tab = open_tab("/")
  drag_on_stage(tab, (58.0, -30.0), (80.0, -20.0))
  tab.point_at(css("#stage"), 90.0, -10.0)
  tab.pointer_up()
  drag_on_stage(tab, (90.0, -10.0), (110.0, 0.0))
  tab.press(each("escape", "ctrl+z"))
  tab.point_at(css("#stage"), 100.0, 10.0)
  tab.pointer_up()
  expect place_of(tab, "Floor tom") == "translate(90 -10)"
  tab.click("Undo")
  expect place_of(tab, "Floor tom") == "translate(58 -30)" and tab.is_disabled("Undo")
}

test "any drag that's called off leaves the page as it was, however it goes on" {
  set_time_limit(120s)
  (target, x, y) =
    each(("Ride 1.1", 10.0, 10.0), (css("#stage"), 58.0, -30.0), ("Tempo", 100.0, 16.0))
  tab = open_tab("/")
  before = (tab.screen(), place_of(tab, "Floor tom"))
  for key in ["escape", "ctrl+z"] {
    tab.point_at(target, x, y)
    tab.pointer_down()
    tab.point_at(target, x + 30.0, y)
    expect tab.is_enabled("Undo")
    tab.press(key)
    tab.point_at(target, x + 60.0, y)
    tab.pointer_up()
    expect (tab.screen().replace("[Redo]", "[Redo, disabled]"), place_of(tab, "Floor tom"))
      == before
  }
}

test "whatever a touch is dragging when it's cancelled, the page shows what a reload does" {
  set_time_limit(120s)
  (target, x, y) =
    each(("Ride 1.1", 10.0, 10.0), (css("#stage"), 58.0, -30.0), ("Tempo", 100.0, 16.0))
  tab = open_tab("/")
  tab.finger_down(target, x, y)
  tab.finger_move(target, x + 40.0, y)
  tab.cancel_touch()
  before = (tab.value("Beats per minute"), row(tab, "Ride"), place_of(tab, "Floor tom"))
  tab.reload()
  expect (tab.value("Beats per minute"), row(tab, "Ride"), place_of(tab, "Floor tom")) == before
}

test "Space plays and stops, and leaves the square that was just clicked alone" {
  tab = open_tab("/")
  tab.click("Hat pedal 1.1")
  tab.press("space")
  expect tab.is_visible("Stop") and tab.texts("Hat pedal 1.1") == ["L"]
  tab.press_in("Stop", "space")
  expect tab.is_visible("Play")
}

test "the song is still there after a reload" {
  tab = open_tab("/")
  tab.click("Hat pedal 1.1")
  tab.click("Stadium")
  tab.type("Tempo", "77")
  tab.reload()
  expect tab.texts("Hat pedal 1.1") == ["L"] and tab.value("Tempo") == "77"
  expect place_of(tab, "Ride") == "translate(96 -72)"
}

// There's no time for the high tom, and either the floor tom or the ride could stand in for it.
test "the same hits are silent after a reload" {
  tab = open_tab("/")
  tab.click("Clear")
  tab.type("Tempo", "80")
  tab.click("Floor tom 1.1")
  pieces = ["Snare", "High tom", "Floor tom", "Ride"]
  for piece in pieces { tab.click("{piece} 1.1e") }
  for _ in 0..2 {
    expect pieces.map(piece => row(tab, piece).replace(".", "")) == ["L", "✕", "RR", "✕"]
    tab.reload()
  }
}

test "two tabs build on each other's changes, and neither can undo the other's" {
  (first, second) = (open_tab("/"), open_tab("/"))
  first.type("Tempo", "77")
  second.click("Stadium")
  expect second.value("Tempo") == "77" and place_of(first, "Ride") == "translate(96 -72)"
  expect first.is_disabled("Undo")
}

fn link_to_a_song_at(tempo: Str) -> Text {
  sender = open_tab("/", browser: "sender")
  sender.type("Tempo", tempo)
  copy_link(sender)
}

test "a link opens its song, and only replaces one's own once it's changed" {
  set_time_limit(120s)
  link = link_to_a_song_at("200")
  tab = open_tab("/")
  tab.type("Tempo", "77")
  tab.visit(link)
  expect tab.value("Tempo") == "200"
  tab.visit("/")
  expect tab.value("Tempo") == "77"
  tab.visit(link)
  expect not tab.has_text(css("body"), "This song has replaced your saved one.")
  tab.click("Stadium")
  expect tab.has_text(css("body"), "This song has replaced your saved one.")
  expect tab.address() == "/"
  tab.reload()
  expect tab.value("Tempo") == "200" and place_of(tab, "Ride") == "translate(96 -72)"
}

test "Undo goes from a link's song back to one's own" {
  link = link_to_a_song_at("200")
  tab = open_tab("/")
  tab.type("Tempo", "77")
  tab.visit(link)
  tab.click("Undo")
  expect tab.value("Tempo") == "77"
}

test "Undo goes back to one's own song even if another tab has changed it since" {
  (own, visiting) = (open_tab("/"), open_tab(link_to_a_song_at("200")))
  own.type("Tempo", "88")
  visiting.click("Stadium")
  for _ in 0..2 { visiting.press("ctrl+z") }
  expect own.value("Tempo") == "88"
}

test "a tab that came from a damaged link doesn't save over another's work" {
  (own, damaged) = (open_tab("/"), open_tab("/?song=104~four"))
  own.type("Tempo", "88")
  damaged.click("Stadium")
  expect own.value("Tempo") == "88"
}

test "whatever two tabs have done, Undo brings back the song that a change saves over" {
  set_time_limit(480s)
  link = link_to(Song { ..first_song, tempo: 200 })
  tabs = [open_tab("/"), open_tab("/")]
  var rng = random.new(1), saved_tempo = 104
  for turn in 0..40 {
    tab = pick(edit rng, tabs)
    if rng.chance(0.4) {
      tab.visit(pick(edit rng, [link, "/", "/?song=104~four", tab.address()]))
      continue
    }

    is_visiting = tab.value("Tempo") == "200"
    tab.type("Tempo", "{50 + turn}")
    steps = if is_visiting { 2 } else { 1 }
    for _ in 0..steps { tab.press("ctrl+z") }
    expect tab.value("Tempo") == "{saved_tempo}"
    for _ in 0..steps { tab.press("ctrl+shift+z") }
    saved_tempo = 50 + turn
  }
}

test "a damaged link or save opens the first song" {
  tab = open_blank_tab()
  tab.store(:local, "song", "nonsense")
  tab.visit("/?song=104~four")
  expect tab.is_visible("That link is damaged, so its song couldn't be opened.")
  expect tab.is_visible("31 of 32 played")
}

test "a saved song that can't be read is put aside before it's saved over" {
  tab = open_blank_tab()
  tab.store(:local, "song", `"104~five_four"`)
  tab.visit("/")
  tab.click("Stadium")
  expect tab.stored(:local, "song.unread") == `"104~five_four"`
}

test "a song that a groove replaced comes back whole after a reload, as one step for Undo" {
  tab = open_tab("/")
  tab.click("Hat pedal 1.1")
  tab.type("Tempo", "77")
  for choice in ["Stadium", "Beginner"] { tab.click(choice) }
  beat = tab.texts(css(".cell"))
  pick_groove(tab, "Plain backbeat")
  for choice in ["Standard", "Virtuoso"] { tab.click(choice) }
  tab.reload()
  expect earlier_songs(tab) == ["77 bpm, 4/4, 33 hits"]

  choose_earlier_song(tab, 0)
  expect tab.texts(css(".cell")) == beat and tab.value("Tempo") == "77"
  expect drummer_and_kit(tab) == ["Beginner", "Open-handed", "Stadium"]
  expect earlier_songs(tab) == ["112 bpm, 4/4, 26 hits", "77 bpm, 4/4, 33 hits"]

  tab.click("Undo")
  expect tab.is_visible("26 of 26 played") and tab.value("Tempo") == "112"
  expect drummer_and_kit(tab) == ["Virtuoso", "Open-handed", "Standard"] and tab.is_disabled("Undo")
}

test "my drummer comes back exactly from a reload, another tab, a link and Earlier songs" {
  set_time_limit(120s)
  tab = open_song(rock_beat(120))
  other = open_tab("/")
  tab.click("My own")
  enter(tab, "Left hand run", "100")
  enter(tab, "Left hand double", "120")
  tab.type("Travel pace", "Beginner")
  for choice in ["Crossed", "Virtuoso"] { tab.click(choice) }
  tab.reload()
  expect drummer_and_kit(tab) == ["Virtuoso", "Crossed", "Standard"]
  tab.click("My own")
  mine = "100/120 136/180 111/150 111/150 beginner"
  chosen: List<Text> = ["My own", "Crossed", "Standard"]

  for showing in [tab, other, open_tab(copy_link(tab), browser: "fresh")] {
    expect figures(showing) == mine and drummer_and_kit(showing) == chosen
  }

  pick_groove(tab, "Plain backbeat")
  tab.click("Clear")
  expect figures(tab) == mine and drummer_and_kit(tab) == chosen
  enter(tab, "Left hand run", "90")
  expect earlier_songs(tab) == ["120 bpm, 4/4, 14 hits"]
  choose_earlier_song(tab, 0)
  expect figures(tab) == mine and drummer_and_kit(tab) == chosen
}

test "the swing comes back from a reload, another tab, a link and Earlier songs" {
  set_time_limit(120s)
  (tab, other) = (open_song(walk(50)), open_tab("/"))
  enter(tab, "Swing", "66")
  tab.reload()
  for showing in [tab, other, open_tab(copy_link(tab), browser: "fresh")] {
    expect showing.value("Swing") == "66"
  }

  pick_groove(tab, "Plain backbeat")
  expect tab.value("Swing") == "50"
  choose_earlier_song(tab, 0)
  expect tab.value("Swing") == "66" and stored_song(tab) == walk(66)
  tab.click("Clear")
  expect tab.value("Swing") == "66"
}

test "a link from before there were doubles opens with its skill, open-handed and straight" {
  rest = ".".repeat(16)
  rows = [
    rest,
    rest,
    "x.".repeat(8),
    rest,
    rest,
    "....x.......x...",
    rest,
    "x......xx.x.....",
    rest,
  ]
  spots = "-54.-84_66.-76_-62.-44_-17.-82_15.-85_-1.-45_58.-30_24.-55_-38.-45"
  tab = open_tab("/?song=120~four_four~1~{rows.join("_")}~{spots}~single~gigging")
  expect drummer_and_kit(tab) == ["Gigging", "Open-handed", "Standard"]
  expect shown_top_tempo(tab) == "150 bpm" and tab.value("Swing") == "50"
}

type Turn = write | set_tempo | set_up | groove | clear | earlier | link | undo_and_redo | reload

const shared_song = Song {
  ..first_song,
  pattern: Groove.seven.pattern(),
  kit: Layout.stadium.kit(),
  tempo: 200,
}

fn take_turn(tab: BrowserTab, turn: Turn, listed: Int, edit rng: random.Rng) {
  match turn {
    :write => tab.click("Ride 1.{1 + rng.below(3)}")
    :set_tempo => tab.type("Tempo", "{40 + rng.below(100)}")
    :set_up =>
      tab.click(pick(edit rng, ["Standard", "Stadium", "Beginner", "Gigging", "My own", "Crossed"]))
    :groove => pick_groove(tab, pick(edit rng, Groove.all).label)
    :clear => if tab.is_enabled("Clear") { tab.click("Clear") }
    :earlier => if listed > 0 { choose_earlier_song(tab, rng.below(listed)) }
    :link => tab.visit(link_to(shared_song))
    :undo_and_redo => if tab.address() != "/" {
      for key in ["ctrl+z", "ctrl+shift+z"] { tab.press(key) }
    }
    :reload => tab.reload()
  }
}

fn summary(song: Song) -> Text {
  "{song.tempo} bpm, {song.pattern.meter.label}, {song.pattern.hits.size.with_noun("hit", "hits")}"
}

// This has its own copy of the rule for what's listed, so don't merge the two.
test "whatever two tabs do, both list each song that's been replaced, and can bring it back" {
  set_time_limit(5m)
  tabs = [open_tab("/"), open_tab("/")]
  var rng = random.new(each(0..3)), expected = List<Song>()
  for _ in 0..40 {
    (which, turn) = (rng.below(2), pick(edit rng, Turn.all))
    (before, had_link) = (stored_song(tabs[which]), tabs[which].address() != "/")
    take_turn(tabs[which], turn, expected.size, edit rng)
    if before is some(lost) and stored_song(tabs[which]) is some(saved) and saved != lost {
      is_ready_made =
        lost.pattern.hits.size == 0 or Groove.all.map(it => it.pattern()).has(lost.pattern)
      is_listed = match turn {
        :groove | :clear =>
          not is_ready_made or lost.kit != saved.kit or lost.drummer != saved.drummer
        :earlier => true
        else => had_link
      }

      if is_listed { expected = [lost] + expected.filter(song => song != lost) }
    }

    expect earlier_songs(tabs[1 - which]) == expected.map(summary)
  }

  tabs[0].visit("/")
  choose_earlier_song(tabs[0], expected.size - 1)
  expect stored_song(tabs[1]) == expected.last()
}

const where_to_find =
  "This song has replaced your saved one. You'll find yours under Earlier songs."

test "a change to a link's song lists one's own in every tab, and says so" {
  set_time_limit(120s)
  own = open_tab("/")
  own.click("Hat pedal 1.1")
  visiting = open_tab(link_to_a_song_at("200"))
  expect earlier_songs(own) == [] and earlier_songs(visiting) == []
  visiting.type("Tempo", "190")
  expect visiting.is_visible(where_to_find)
  visiting.type("Tempo", "180")
  for tab in [own, visiting] { expect earlier_songs(tab) == ["104 bpm, 4/4, 33 hits"] }
}

test "so does a link's song that comes back by Redo" {
  tab = open_tab("/")
  tab.type("Tempo", "77")
  tab.visit(link_to_a_song_at("200"))
  tab.click("Undo")
  expect earlier_songs(tab) == []
  tab.click("Redo")
  expect tab.is_visible(where_to_find) and earlier_songs(tab) == ["77 bpm, 4/4, 32 hits"]
}

test "clearing a link's song lists a saved groove only if its kit or drummer would be lost" {
  (choice, is_lost) = each(
    ("Stadium", true),
    ("Beginner", true),
    ("My own", true),
    ("Crossed", true),
    ("Standard", false),
  )
  tab = open_tab("/")
  tab.type("Tempo", "77")
  tab.click(choice)
  tab.visit(link_to_a_song_at("200"))
  tab.click("Clear")
  expect tab.has_text(css("body"), "This song has replaced your saved one.")
  expect tab.is_visible(where_to_find) == is_lost
  expect earlier_songs(tab).size == (if is_lost { 1 } else { 0 })
}

test "a song isn't saved over until there's room to list it" {
  tab = open_tab("/")
  tab.type("Length", "1 bar")
  own = stored_song(tab)
  tab.set_storage_full(true)
  tab.click("Clear")
  tab.type("Tempo", "90")
  expect tab.has_text(css("body"), "Your changes couldn't be saved on this device.")
  expect stored_song(tab) == own and tab.is_visible("0 of 0 played")
  tab.set_storage_full(false)
  tab.type("Tempo", "80")
  tab.reload()
  expect tab.value("Tempo") == "80" and earlier_songs(tab) == ["104 bpm, 4/4, 15 hits"]
}

test "a list that can't be read is put aside, and a new one begins" {
  tab = open_blank_tab()
  tab.store(:local, "earlier-songs", "nonsense")
  tab.visit("/")
  tab.type("Length", "1 bar")
  tab.click("Clear")
  expect earlier_songs(tab) == ["104 bpm, 4/4, 15 hits"]
  expect tab.stored(:local, "earlier-songs.unread") == "nonsense"
}

fn saved_beat(tab: BrowserTab) -> Pattern {
  stored_song(tab)?.pattern else panic("nothing is saved")
}

test "arrowing through the meters and back leaves the beat as it was" {
  tab = open_tab("/")
  pick_groove(tab, "Plain backbeat")
  for _ in 0..2 { tab.press_in("Meter", "down") }
  expect tab.value("Meter") == "three_four" and row(tab, "Hi-hat") == "L.".repeat(12)
  expect saved_beat(tab).row(:hi_hat) == "X.x.X.x.X.x.".repeat(2)
  expect saved_beat(tab).row(:kick) == "x.......x.x." + "x.....x.x..."
  for _ in 0..2 { tab.press_in("Meter", "up") }
  for _ in 0..2 {
    expect saved_beat(tab) == Groove.backbeat.pattern() and row(tab, "Hi-hat") == "L.".repeat(16)
    tab.reload()
  }
}

test "each meter is a step for Undo, and after an edit the next starts from the beat that shows" {
  tab = open_tab("/")
  pick_groove(tab, "Plain backbeat")
  for meter in ["4/4 triplets", "3/4"] { tab.type("Meter", meter) }
  tab.click("Undo")
  expect tab.value("Meter") == "triplets" and saved_beat(tab).row(:hi_hat) == "X.x".repeat(8)
  tab.click("Undo")
  expect saved_beat(tab) == Groove.backbeat.pattern()

  tab.type("Meter", "4/4 triplets")
  tab.click("Crash 1.1")
  tab.type("Meter", "4/4")
  expect saved_beat(tab).row(:crash) == "x" + ".".repeat(31)
  expect saved_beat(tab).row(:hi_hat) == "X..x".repeat(8)
}

// What may come between two meters. The last three leave the song as it is.
type Interlude =
  | square
  | tempo
  | kit
  | undo
  | undo_and_redo
  | reload
  | other_tab
  | nothing
  | escape
  | same_drummer

test "meters that are chosen in a row all start from one beat, until anything else changes it" {
  set_time_limit(120s)
  interlude = each(Interlude.all)
  var rng = random.new(Int(interlude)), song = scattered(Int(interlude), 10, 60)
  song.pattern = song.pattern.with_bars(1)
  tab = open_song(song)
  var start = song.pattern
  for _ in 0..2 {
    for meter in [Meter.triplets, pick(edit rng, [Meter.three_four, :seven_eight])] {
      tab.type("Meter", meter.label)
      expect saved_beat(tab) == start.with_meter(meter)
    }

    tempo = 61 + rng.below(100)
    match interlude {
      :square => tab.press_in("Ride 1.1", "enter")
      :tempo => tab.type("Tempo", "{tempo}")
      :kit => tab.press_in("Move Ride", "left")
      :undo => tab.click("Undo")
      :undo_and_redo => for button in ["Undo", "Redo"] { tab.click(button) }
      :reload => tab.reload()
      :other_tab => store_song(tab, Song { ..song, pattern: saved_beat(tab), tempo })
      :nothing => {}
      :escape => tab.press("escape")
      :same_drummer => tab.click("Gigging")
    }

    if interlude is not :nothing | :escape | :same_drummer { start = saved_beat(tab) }
    tab.type("Meter", "4/4")
    expect saved_beat(tab) == start.with_meter(:four_four)
  }
}

test "Copy link says that it has" {
  tab = open_tab("/")
  tab.click("Copy link")
  expect tab.is_visible("Link copied. Send it to your drummer.")
}

test "if the song that a link's replaces isn't listed, the notice says that Undo brings it back" {
  tab = open_tab("/")
  pick_groove(tab, "Plain backbeat")
  tab.visit(link_to(rock_beat(120)))
  tab.click("Clear")
  expect tab.is_visible(
    "This song has replaced your saved one. Undo brings yours back until you leave the page."
  )
  tab.click("Undo")
  expect tab.value("Tempo") == "120" and stored_song(tab) == rock_beat(120)
  tab.click("Undo")
  expect tab.value("Tempo") == "112" and saved_beat(tab) == Groove.backbeat.pattern()
}
