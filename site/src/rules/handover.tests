import ./grooves { Groove }
import ./helpers { scattered }
import ./planner
import ./song { Song }

test "a change on a dense beat waits a step at most, and leaves no gap over an eighth" {
  set_time_limit(120s)
  full = scattered(0, 100, 120)
  octopus = Song { ..full, pattern: Groove.octopus.pattern(), tempo: 140 }
  (song, swing) = each((full, 75), (octopus, 66))
  (before, after) = (planner.work_out(song), planner.work_out(Song { ..song, swing }))
  for first in 32..64 {
    var performance = Transport(0), playing = copy before, last_heard = 0
    for step in 0..first + 8 {
      take_up(edit playing, if step < first { before } else { after }, performance, true, false)
      expect step <= first or playing.song.swing == swing
      tick = performance.advance(playing)
      if tick.strokes.is_empty() { continue }
      expect tick.starts_at - last_heard <= 2 * 60_000_000.ceil_div(song.steps_per_minute())
      last_heard = tick.starts_at
    }
  }
}
