// Where songs come from and are kept: the browser's storage, the list of earlier songs, and links.
import json
import router
import storage
import widgets/toasts
import ./rules/earlier { Change }
import ./rules/grooves { Groove }
import ./rules/layouts { Layout }
import ./rules/song { Song }
import ./rules/song_code
import ./studio

const first_song = Song {
  pattern: Groove.demo.pattern(),
  kit: Layout.standard.kit(),
  tempo: Groove.demo.tempo,
}

live saved = storage.slot<Text>(
  "song",
  "",
  from_text: readable_code,
  on.outside_change: open_linked_or_saved(),
)

live replaced = storage.slot("earlier-songs", earlier.Songs())
pub live earlier_songs = @replaced.value.entries

// A change that shows but hasn't been saved, such as opening a link. The next edit completes it.
var unsaved = Change.ordinary

// The slot keeps a copy of whatever this refuses, before it saves over it.
fn readable_code(stored: Str) -> Text? {
  code = try json.try_decode<Text>(stored)
  if song_code.parse(code) is none { none } else { code }
}

pub fn saved_song() -> Song { song_code.parse(@saved.value) else first_song }

// What follows the page's address in a link to the song.
pub fn link_query(song: Song) -> Text { "?song={song_code.write(song)}" }

fn linked_song() -> Song? { song_code.parse(try router.query("song")) }

// Saves over the saved song, after listing that under Earlier songs if it would be lost.
pub fn save(song: Song, latest: Change) {
  is_from_link = latest == :linked_song or linked_song() is not none
  if latest != :ordinary { @unsaved = latest }
  code = song_code.write(song)
  if song_code.parse(@saved.value) is some(own) and own != song {
    is_listed = earlier.is_listed(own, song, @unsaved)
    if is_listed {
      entry = earlier.Entry { code: @saved.value, listed_at: Clock.now() }
      @replaced.change(it => it.add(entry, code))

      // The saved song is then the only copy. The slot tells the person that saving has failed.
      if @replaced.has_failed { return }
    }

    if is_from_link { say_replaced(is_listed) }
  }

  @saved.set(code)
  @unsaved = :ordinary

  // Otherwise a reload would open the link's song again.
  if router.query("song") is not none { router.replace("/") }
}

fn say_replaced(is_listed: Bool) {
  way_back = if is_listed {
    "You'll find yours under Earlier songs."
  } else {
    "Undo brings yours back until you leave the page."
  }

  toasts.show("This song has replaced your saved one. {way_back}", kind: :warning, duration: 15s)
}

// Looking at someone's song doesn't save it over one's own, but changing it does.
fn open_linked_or_saved() {
  linked = linked_song()
  @unsaved = if linked is none { :ordinary } else { :linked_song }
  studio.start_over(saved_song(), linked)
}

task open_link {
  if router.query("song") is none { return }
  if linked_song() is none {
    toasts.show("That link is damaged, so its song couldn't be opened.", kind: :error)
  }

  open_linked_or_saved()
}
