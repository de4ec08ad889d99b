// The song that's being worked on, and each way of changing it.
import extra/undo
import ./rules/drummer { Drummer }
import ./rules/earlier { Change }
import ./rules/grooves { Groove }
import ./rules/kit { Piece }
import ./rules/pattern { Force, Hit, Meter, Pattern }
import ./rules/placing
import ./rules/point { Point }
import ./rules/song { Song, Swing, Tempo, straight }
import ./saving

// Every edit starts from this, and the controls that set a part of the song show it. Whatever is
// drawn beside a limb, a remark or the playhead reads `shown.song` instead, as shown.stet explains.
pub var current = saving.saved_song()

// Redo needs to know how a song was made, since it may replace the saved one again.
data Version { song: Song, made_by: Change = :ordinary }

// The song as it was before the gesture that's under way.
var settled = Version { song: saving.saved_song() }
var history = undo.History<Version>.new(max_steps: 200)

// A new meter moves and drops hits, so meters that are chosen in a row all start from this beat.
var before_meters: Pattern? = none

// A drag ends when this changes, since the song that it was changing has been put back.
pub var interruptions = 0

pub live can_undo = @history.can_undo() or @current != @settled.song
pub live can_redo = @history.can_redo()

// These three show at once, but aren't a step for Undo until `settle` is called. That makes a whole
// drag one step.

pub fn write(hit: Hit, force: Force?) { @current.pattern.set(hit, force) }

pub fn slide_tempo(tempo: Tempo) { @current.tempo = tempo }

pub fn move_piece(piece: Piece, to: Point) { placing.move(edit @current.kit, piece, to) }

pub fn settle() { settle_as(:ordinary) }

fn settle_as(change: Change) {
  if @current == @settled.song { return }
  @history.record(@settled)
  @settled = Version { song: @current, made_by: change }
  @before_meters = none
  saving.save(@current, change)
}

// Takes back whatever hasn't been settled.
pub fn revert() {
  @current = @settled.song
  @interruptions += 1
}

// Shows the song that Undo, Redo, a link or another tab has put in place.
fn show_settled() {
  @before_meters = none
  revert()
}

pub fn change_to(next: Song, change: Change = :ordinary) {
  settle()
  @current = next
  settle_as(change)
}

pub fn set_tempo(tempo: Tempo) { change_to(Song { ..@current, tempo }) }

pub fn set_swing(swing: Swing) { change_to(Song { ..@current, swing }) }

pub fn set_pattern(next: Pattern) { change_to(Song { ..@current, pattern: next }) }

pub fn set_meter(meter: Meter) {
  settle()
  start = @before_meters else @current.pattern
  set_pattern(start.with_meter(meter))
  @before_meters = start
}

pub fn set_drummer(next: Drummer) { change_to(Song { ..@current, drummer: next }) }

pub fn load(groove: Groove) {
  change_to(
    Song { ..@current, pattern: groove.pattern(), tempo: groove.tempo, swing: straight },
    change: :fresh_beat,
  )
}

pub fn clear() {
  empty = Pattern(@current.pattern.meter, @current.pattern.bars)
  change_to(Song { ..@current, pattern: empty }, change: :fresh_beat)
}

pub fn bring_back(listed: Song) { change_to(listed, change: :earlier_song) }

pub fn undo_change() {
  settle()
  if not @history.undo(edit @settled) { return }
  show_settled()
  saving.save(@current, :ordinary)
}

pub fn redo_change() {
  settle()
  if not @history.redo(edit @settled) { return }
  show_settled()
  saving.save(@current, @settled.made_by)
}

// Shows the link's song if there is one, and Undo then leads back to the saved one. Any older
// history goes, or Undo would erase another tab's work.
pub fn start_over(saved: Song, linked: Song?) {
  @history.clear()
  @settled = Version { song: saved }
  if linked is some(song) {
    @history.record(@settled)
    @settled = Version { song, made_by: :linked_song }
  }

  show_settled()
}
