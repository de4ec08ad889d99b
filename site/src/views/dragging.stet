// What the drags in the grid, on the stage and along the tempo slider have in common.
import ../studio

// Follows one drag at a time, and keeps a `T` about it. Escape, Undo or another tab calls a drag
// off by putting the song back, and nothing more of that drag may then change the song.
pub helper drag<T: Copy + Owned>() {
  var begun: T? = none
  var interruptions_at_start = 0

  // This is so from `begin` to `end`, even if the drag is called off meanwhile.
  pub live has_begun = @begun is not none
  pub live is_called_off = @has_begun and @interruptions_at_start != studio.interruptions

  // This is none unless a drag is under way, and hasn't been called off.
  pub live active: T? = if @is_called_off { none } else { @begun }

  pub fn begin(about: T) {
    @begun = about
    @interruptions_at_start = studio.interruptions
  }

  pub fn end() { @begun = none }
}

// Waits until the pointer is let go, wherever that is, or the page loses track of it.
pub fn release() {
  await Window.wait_for(["pointerup", "pointercancel", "blur", "contextmenu"])
}
