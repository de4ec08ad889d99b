// The song that's being worked on, and each way of changing it.
import ./rules/drummer { Drummer }
import ./rules/earlier { Change }
import ./rules/grooves { Groove }
import ./rules/history { History, Version }
import ./rules/kit { Piece }
import ./rules/pattern { Force, Hit, Meter, Pattern }
import ./rules/placing
import ./rules/point { Point }
import ./rules/song { Song, Swing, Tempo, straight }
import ./saving

// Every edit starts from this, and the controls that set a part of the song show it. Whatever is
// drawn beside a limb, a remark or the playhead reads `shown.song` instead, as shown.stet explains.
pub var current = saving.saved_song()

// Its present song is the one from before the drag that's under way.
var versions = History(saving.saved_song())

// A drag ends when this changes, since the song that it was changing has been put back.
pub var interruptions = 0

pub live can_undo = @versions.can_undo() or @current != @versions.present.song
pub live can_redo = @versions.can_redo()

// These three show at once, but aren't a step for Undo until `settle` is called. That makes a whole
// drag one step.

pub fn write(hit: Hit, force: Force?) { @current.pattern.set(hit, force) }

pub fn slide_tempo(tempo: Tempo) { @current.tempo = tempo }

pub fn move_piece(piece: Piece, to: Point) { placing.move(edit @current.kit, piece, to) }

pub fn settle() { settle_as(:ordinary) }

fn settle_as(change: Change) {
  if @current == @versions.present.song { return }
  @versions.add(Version { song: @current, made_by: change })
  saving.save(@current, change)
}

// Takes back whatever hasn't been settled.
pub fn revert() {
  @current = @versions.present.song
  @interruptions += 1
}

pub fn change_to(next: Song, change: Change = :ordinary) {
  settle()
  @current = next
  settle_as(change)
}

pub fn set_tempo(tempo: Tempo) { change_to(Song { ..@current, tempo }) }

pub fn set_swing(swing: Swing) { change_to(Song { ..@current, swing }) }

pub fn set_pattern(next: Pattern) { change_to(Song { ..@current, pattern: next }) }

pub fn set_meter(meter: Meter) {
  settle()
  if not @versions.add_meter(meter) { return }
  @current = @versions.present.song
  saving.save(@current, :ordinary)
}

pub fn set_drummer(next: Drummer) { change_to(Song { ..@current, drummer: next }) }

pub fn load(groove: Groove) {
  change_to(
    Song { ..@current, pattern: groove.pattern(), tempo: groove.tempo, swing: straight },
    change: :fresh_beat,
  )
}

pub fn clear() {
  empty = Pattern(@current.pattern.meter, @current.pattern.bars)
  change_to(Song { ..@current, pattern: empty }, change: :fresh_beat)
}

pub fn bring_back(listed: Song) { change_to(listed, change: :earlier_song) }

pub fn undo_change() {
  settle()
  if not @versions.undo() { return }
  revert()
  saving.save(@current, :ordinary)
}

pub fn redo_change() {
  settle()
  if not @versions.redo() { return }
  revert()
  saving.save(@current, @versions.present.made_by)
}

// Shows the link's song if there is one, and Undo then leads back to the saved one. Any older
// history goes, or Undo would erase another tab's work.
pub fn start_over(saved: Song, linked: Song?) {
  @versions = History(saved)
  if linked is some(song) { @versions.add(Version { song, made_by: :linked_song }) }
  revert()
}
