// The song that's being worked on, and all that follows from it.
import json
import router
import storage
import extra/undo
import widgets/toasts
import ./rules/grooves { Groove }
import ./rules/kit { Piece }
import ./rules/layouts { Layout }
import ./rules/pattern { Force, Hit, Pattern }
import ./rules/placing
import ./rules/point { Point }
import ./rules/review
import ./rules/search
import ./rules/song { Song, Tempo }
import ./rules/song_code
import ./rules/top_tempo

const first_song = Song {
  pattern: Groove.demo.pattern(),
  kit: Layout.standard.kit(),
  tempo: Groove.demo.tempo,
}

live saved =
  storage.slot<Text>("song", "", from_text: readable_code, on.outside_change: open_song())

pub var current = saved_song()

// The song as it was before the gesture that's under way.
var settled = saved_song()
var history = undo.History<Song>.new(max_steps: 200)

// A drag ends when this changes, since the song that it was changing has been put back.
pub var interruptions = 0

pub live sticking = search.work_out(@current)
pub live findings = review.findings(@sticking)
pub live awkward_steps = review.awkward_steps(@current, @findings)
pub live top = top_tempo.find(@current)

pub live can_undo = @history.can_undo() or @current != @settled
pub live can_redo = @history.can_redo()

// These three show at once, but aren't a step for Undo until `settle` is called. That makes a whole
// drag one step.

pub fn write(hit: Hit, force: Force?) { @current.pattern.set(hit, force) }

pub fn slide_tempo(tempo: Tempo) { @current.tempo = tempo }

pub fn move_piece(piece: Piece, to: Point) { placing.move(edit @current.kit, piece, to) }

pub fn settle() {
  if @current == @settled { return }
  @history.record(@settled)
  @settled = @current
  save()
}

// Takes back whatever hasn't been settled.
pub fn revert() {
  @current = @settled
  @interruptions += 1
}

pub fn change_to(next: Song) {
  settle()
  @current = next
  settle()
}

pub fn set_tempo(tempo: Tempo) { change_to(Song { ..@current, tempo }) }

pub fn set_pattern(next: Pattern) { change_to(Song { ..@current, pattern: next }) }

pub fn load(groove: Groove) {
  change_to(Song { ..@current, pattern: groove.pattern(), tempo: groove.tempo })
}

pub fn undo_change() {
  settle()
  if not @history.undo(edit @settled) { return }
  revert()
  save()
}

pub fn redo_change() {
  settle()
  if not @history.redo(edit @settled) { return }
  revert()
  save()
}

// The slot keeps a copy of whatever this refuses, before it saves over it.
fn readable_code(stored: Str) -> Text? {
  code = try json.try_decode<Text>(stored)
  if song_code.parse(code) is none { none } else { code }
}

fn saved_song() -> Song { song_code.parse(@saved.value) else first_song }

fn linked_song() -> Song? { song_code.parse(try router.query("song")) }

fn save() {
  if linked_song() is not none and not @saved.value.is_empty() and @settled != saved_song() {
    toasts.show(
      "This song has replaced your saved one. Undo brings yours back until you leave the page.",
      kind: :warning,
      duration: 15s,
    )
  }

  @saved.set(song_code.write(@settled))

  // Otherwise a reload would open the link's song again.
  if router.query("song") is not none { router.replace("/") }
}

// Looking at someone's song doesn't save it over one's own. Changing it does, so Undo has to lead
// back to the saved one. Any older history goes, or Undo would erase another tab's work.
fn open_song() {
  @history.clear()
  @settled = saved_song()
  if linked_song() is some(shared) {
    @history.record(@settled)
    @settled = shared
  }

  revert()
}

task open_link {
  if router.query("song") is none { return }
  if linked_song() is none {
    toasts.show("That link is damaged, so its song couldn't be opened.", kind: :error)
  }

  open_song()
}
