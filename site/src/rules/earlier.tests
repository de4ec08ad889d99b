import ./drummer { Drummer }
import ./helpers { bar_of }
import ./layouts { Layout }

const own = bar_of(90, [(:snare, "x")])
const empty = bar_of(90, [])
const funk = Song { ..own, pattern: Groove.funk.pattern() }

test "a groove or Clear lists only a song that would be lost" {
  expect is_listed(own, funk, :fresh_beat) and is_listed(own, empty, :fresh_beat)
  expect not is_listed(empty, funk, :fresh_beat) and not is_listed(funk, empty, :fresh_beat)
  expect is_listed(Song { ..funk, pattern: funk.pattern.with_bars(1) }, empty, :fresh_beat)
  expect is_listed(Song { ..empty, drummer: Drummer(:beginner) }, funk, :fresh_beat)
  with_figures = empty.drummer.as_own().with_skill(:gigging)
  expect is_listed(Song { ..empty, drummer: with_figures }, funk, :fresh_beat)
  expect is_listed(Song { ..funk, kit: Layout.stadium.kit() }, empty, :fresh_beat)
}

test "a groove with another swing still counts as unchanged" {
  expect not is_listed(Song { ..funk, swing: 66 }, each(funk, empty), :fresh_beat)
}

test "a whole song lists any other that it replaces, and an edit lists none" {
  change = each(Change.linked_song, :earlier_song)
  expect is_listed(empty, own, change) and is_listed(funk, own, change)
  expect not is_listed(own, own, change) and not is_listed(own, empty, :ordinary)
}

// Each pair is a song and the one that replaces it.
fn after_listing(replacements: [(Int, Int)]) -> List<Text> {
  var songs = Songs()
  for (song, successor) in replacements {
    songs.add(Entry { code: "{song}", listed_at: Clock.now() }, "{successor}")
  }

  songs.entries.map(entry => entry.code)
}

fn down(from: Int, to: Int) -> List<Text> {
  List.filled_by(from - to + 1, index => "{from - index}")
}

const twenty = List.filled_by(20, index => (index + 1, 0))

test "the latest 20 are kept, each once" {
  expect after_listing(twenty) == down(20, 1)
  expect after_listing(twenty + [(21, 0)]) == down(21, 2)
  expect after_listing(twenty + [(7, 0)]) == down(7, 7) + down(20, 8) + down(6, 1)
}

test "choosing the last of a full list drops neither it nor the one above" {
  expect after_listing(twenty + [(21, 1)]) == down(21, 1)
  expect after_listing(twenty + [(21, 1), (22, 1)]) == down(22, 3) + down(1, 1)
  expect after_listing(twenty + [(21, 1), (22, 0)]) == down(22, 3)
}
