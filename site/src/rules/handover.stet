// How soon the loop takes up a change that's made as it plays.
import ./sticking { Sticking }
import ./transport { Transport }

// Tones are sent this far ahead, so that a busy moment on the page doesn't disturb the beat. A
// dense beat takes longer to draw.
pub fn lookahead(is_dense: Bool = false) -> Duration {
  if is_dense { 300ms } else { 150ms }
}

// Goes over to the latest sticking for the next step. On a dense beat every limb may have just
// struck, and then the change waits for a step rather than drop a whole beat.
pub fn take_up(
  edit playing: Sticking,
  latest: Sticking,
  performance: Transport,
  is_dense: Bool,
  is_slow_motion: Bool,
) {
  if is_dense and performance.would_drop_beat(latest, is_slow_motion: is_slow_motion) { return }
  playing = latest
}
