// All that's worked out from a song, kept together so that it's always about the same one.
import ./planner
import ./review { Finding }
import ./song { Song }
import ./sticking { Sticking }
import ./top_tempo { TopTempo }

// Past either of these a beat is dense, and too slow to work out and draw between two tones.
const most_ordinary_hits = 80
const most_ordinary_tries = 16_000

pub data Verdict { sticking: Sticking, findings: List<Finding>, top: TopTempo }

pub fn of(song: Song) -> Verdict { given(planner.work_out(song)) }

// Returns none if the beat is dense, and doesn't take long to find that out.
pub fn of_ordinary(song: Song) -> Verdict? {
  if song.pattern.hits.size > most_ordinary_hits { return none }
  given(try planner.work_out_within(song, most_ordinary_tries))
}

fn given(sticking: Sticking) -> Verdict {
  Verdict { sticking, findings: review.findings(sticking), top: top_tempo.find(sticking.song) }
}
