// The versions of the song that Undo and Redo go through.
import extra/undo
import ./earlier { Change }
import ./pattern { Meter, Pattern }
import ./song { Song }

// Redo needs to know how a song was made, since it may replace the saved one again.
pub data Version { song: Song, made_by: Change = :ordinary }

// A new meter moves and drops hits, so meters that are chosen in a row all start from the beat in
// `before_meters`.
pub type History {
  pub readonly present: Version,
  before_meters: Pattern?,
  steps: undo.History<Version>,
}

pub fn History.new(song: Song) -> History {
  History {
    present: Version { song },
    before_meters: none,
    steps: undo.History<Version>.new(max_steps: 200),
  }
}

pub fn History.can_undo(self) -> Bool { @steps.can_undo() }

pub fn History.can_redo(self) -> Bool { @steps.can_redo() }

// Adds a step for Undo.
pub fn History.add(edit self, next: Version) {
  @steps.record(@present)
  @move_to(next)
}

// These three return false if they leave the song as it is.

pub fn History.add_meter(edit self, meter: Meter) -> Bool {
  start = copy (@before_meters else @present.song.pattern)
  song = Song { ..@present.song, pattern: start.with_meter(meter) }
  if song == @present.song { return false }
  @steps.record(@present)
  @move_to(Version { song }, before_meters: start)
  true
}

pub fn History.undo(edit self) -> Bool {
  var version = copy @present
  if not @steps.undo(edit version) { return false }
  @move_to(version)
  true
}

pub fn History.redo(edit self) -> Bool {
  var version = copy @present
  if not @steps.redo(edit version) { return false }
  @move_to(version)
  true
}

// Every move comes through here, so any but a new meter ends a row of meters.
fn History.move_to(edit self, version: Version, before_meters: Pattern? = none) {
  (@present, @before_meters) = (version, before_meters)
}
