// Relates the page's clock, on which steps are planned, to the audio's, on which they're heard.
// Times are in microseconds.

// The audio clock ticks coarsely, so following each reading would make the rhythm wobble.
const most_drift = 40_000

// The audio needs this long to get a tone ready.
const least_notice = 20_000

// What the two clocks say at one moment.
pub data Reading { page: Int, audio: Int }

// `lead` is how far the audio's clock is taken to be ahead of the page's.
pub type AudioClock { lead: Int }

pub fn AudioClock.new(now: Reading) -> AudioClock { AudioClock { lead: now.audio - now.page } }

pub fn AudioClock.audio_time(self, page_time: Int) -> Int { page_time + @lead }

// Takes in a reading, and returns the page's time for the next step. If the audio has fallen
// behind, or the page has stalled, the loop waits.
pub fn AudioClock.reschedule(edit self, planned: Int, now: Reading) -> Int {
  // No step comes closer to those that have been sent, so a limb keeps its travel time.
  claim @audio_time(result) >= (old self).audio_time(planned)

  // Nor is it in the past, where it would be heard late and so too close to the next.
  claim @audio_time(result) > now.audio

  // The beat is kept while the clocks agree within 40 ms, and the step is at least 60 ms away.
  claim if -40_000 <= (old self).audio_time(now.page) - now.audio <= 40_000
      and planned >= now.page + 60_000 {
    result == planned and identical(self, old self)
  }

  // The picture, which goes by the page's clock, stays with the sound.
  claim -40_000 <= @audio_time(now.page) - now.audio <= 40_000

  due = max(@audio_time(planned), now.audio + least_notice)
  if (@audio_time(now.page) - now.audio).abs() > most_drift { @lead = now.audio - now.page }
  max(planned, due - @lead)
}
