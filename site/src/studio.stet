// The song that's being worked on, and each way of changing it.
import json
import router
import storage
import extra/undo
import widgets/toasts
import ./rules/drummer { Drummer }
import ./rules/earlier { Change }
import ./rules/grooves { Groove }
import ./rules/kit { Piece }
import ./rules/layouts { Layout }
import ./rules/pattern { Force, Hit, Meter, Pattern }
import ./rules/placing
import ./rules/point { Point }
import ./rules/song { Song, Swing, Tempo, straight }
import ./rules/song_code

const first_song = Song {
  pattern: Groove.demo.pattern(),
  kit: Layout.standard.kit(),
  tempo: Groove.demo.tempo,
}

live saved = storage.slot<Text>(
  "song",
  "",
  from_text: readable_code,
  on.outside_change: open_linked_or_saved(),
)

live replaced = storage.slot("earlier-songs", earlier.Songs())
pub live earlier_songs = @replaced.value.entries

// Every edit starts from this, and the controls that set a part of the song show it. Whatever is
// drawn beside a limb, a remark or the playhead reads `shown.song` instead, as shown.stet explains.
pub var current = saved_song()

// Redo needs to know how a song was made, since it may replace the saved one again.
data Version { song: Song, made_by: Change = :ordinary }

// The song as it was before the gesture that's under way.
var settled = Version { song: saved_song() }
var history = undo.History<Version>.new(max_steps: 200)

// A change that shows but hasn't been saved, such as opening a link. The next edit completes it.
var unsaved = Change.ordinary

// A new meter moves and drops hits, so meters that are chosen in a row all start from this beat.
var before_meters: Pattern? = none

// A drag ends when this changes, since the song that it was changing has been put back.
pub var interruptions = 0

pub live can_undo = @history.can_undo() or @current != @settled.song
pub live can_redo = @history.can_redo()

// These three show at once, but aren't a step for Undo until `settle` is called. That makes a whole
// drag one step.

pub fn write(hit: Hit, force: Force?) { @current.pattern.set(hit, force) }

pub fn slide_tempo(tempo: Tempo) { @current.tempo = tempo }

pub fn move_piece(piece: Piece, to: Point) { placing.move(edit @current.kit, piece, to) }

pub fn settle() { settle_as(:ordinary) }

fn settle_as(change: Change) {
  if @current == @settled.song { return }
  @history.record(@settled)
  @settled = Version { song: @current, made_by: change }
  @before_meters = none
  save(change)
}

// Takes back whatever hasn't been settled.
pub fn revert() {
  @current = @settled.song
  @interruptions += 1
}

// Shows the song that Undo, Redo, a link or another tab has put in place.
fn show_settled() {
  @before_meters = none
  revert()
}

pub fn change_to(next: Song, change: Change = :ordinary) {
  settle()
  @current = next
  settle_as(change)
}

pub fn set_tempo(tempo: Tempo) { change_to(Song { ..@current, tempo }) }

pub fn set_swing(swing: Swing) { change_to(Song { ..@current, swing }) }

pub fn set_pattern(next: Pattern) { change_to(Song { ..@current, pattern: next }) }

pub fn set_meter(meter: Meter) {
  settle()
  start = @before_meters else @current.pattern
  set_pattern(start.with_meter(meter))
  @before_meters = start
}

pub fn set_drummer(next: Drummer) { change_to(Song { ..@current, drummer: next }) }

pub fn load(groove: Groove) {
  change_to(
    Song { ..@current, pattern: groove.pattern(), tempo: groove.tempo, swing: straight },
    change: :fresh_beat,
  )
}

pub fn clear() {
  empty = Pattern(@current.pattern.meter, @current.pattern.bars)
  change_to(Song { ..@current, pattern: empty }, change: :fresh_beat)
}

pub fn bring_back(listed: Song) { change_to(listed, change: :earlier_song) }

pub fn undo_change() {
  settle()
  if not @history.undo(edit @settled) { return }
  show_settled()
  save(:ordinary)
}

pub fn redo_change() {
  settle()
  if not @history.redo(edit @settled) { return }
  show_settled()
  save(@settled.made_by)
}

// The slot keeps a copy of whatever this refuses, before it saves over it.
fn readable_code(stored: Str) -> Text? {
  code = try json.try_decode<Text>(stored)
  if song_code.parse(code) is none { none } else { code }
}

fn saved_song() -> Song { song_code.parse(@saved.value) else first_song }

fn linked_song() -> Song? { song_code.parse(try router.query("song")) }

fn save(latest: Change) {
  is_from_link = latest == :linked_song or linked_song() is not none
  if latest != :ordinary { @unsaved = latest }
  code = song_code.write(@settled.song)
  if song_code.parse(@saved.value) is some(own) and own != @settled.song {
    is_listed = earlier.is_listed(own, @settled.song, @unsaved)
    if is_listed {
      entry = earlier.Entry { code: @saved.value, listed_at: Clock.now() }
      @replaced.change(it => it.add(entry, code))

      // The saved song is then the only copy. The slot tells the person that saving has failed.
      if @replaced.has_failed { return }
    }

    if is_from_link { say_replaced(is_listed) }
  }

  @saved.set(code)
  @unsaved = :ordinary

  // Otherwise a reload would open the link's song again.
  if router.query("song") is not none { router.replace("/") }
}

fn say_replaced(is_listed: Bool) {
  way_back = if is_listed {
    "You'll find yours under Earlier songs."
  } else {
    "Undo brings yours back until you leave the page."
  }

  toasts.show("This song has replaced your saved one. {way_back}", kind: :warning, duration: 15s)
}

// Looking at someone's song doesn't save it over one's own. Changing it does, so Undo has to lead
// back to the saved one. Any older history goes, or Undo would erase another tab's work.
fn open_linked_or_saved() {
  @history.clear()
  @settled = Version { song: saved_song() }
  if linked_song() is some(shared) {
    @history.record(@settled)
    @settled = Version { song: shared, made_by: :linked_song }
  }

  @unsaved = @settled.made_by
  show_settled()
}

task open_link {
  if router.query("song") is none { return }
  if linked_song() is none {
    toasts.show("That link is damaged, so its song couldn't be opened.", kind: :error)
  }

  open_linked_or_saved()
}
