// The verdict that's shown and played, and the song that it's about.
//
// That song is `studio.current`, except while a dense beat plays. Working one out would hold up the
// loop, so a worker does it, and until that's done the last verdict stands. So read `shown.song`
// for anything that has to agree with the sticking, the findings, the top tempo or the playhead,
// such as the grid's squares. Read `studio.current` to make a change, or to show what was entered,
// as the fields and the kit's movable pieces do.
import worker
import ./player
import ./rules/review
import ./rules/verdict { Verdict }
import ./studio

pub live song = @sticking.song
pub live sticking = @standing_verdict.sticking
pub live findings = @standing_verdict.findings
pub live top = @standing_verdict.top
pub live awkward_steps = review.awkward_steps(@song, @findings)

// This is about `studio.current`, so it's true as soon as a worker is needed.
pub live is_dense = @quick_verdict is none

live quick_verdict = verdict.of_ordinary(studio.current)
live standing_verdict = @quick_verdict else dense_verdict()
var last_verdict: Verdict? = none

fn dense_verdict() -> Verdict {
  if @last_verdict is some(last) and (player.is_playing or last.sticking.song == studio.current) {
    return last
  }

  verdict.of(studio.current)
}

task remember_verdict {
  restart on @standing_verdict

  @last_verdict = @standing_verdict
}

// Each verdict is finished, even if the song has changed again, or a long drag would go unheard.
task work_out_dense_beat {
  run while player.is_playing and @is_dense

  loop {
    await until @song != studio.current
    changed = studio.current
    found = await worker.run(() => verdict.of(changed)) else verdict.of(changed)

    // The change may have been undone meanwhile.
    if @song != studio.current { @last_verdict = found }
  }
}

// A worker's first job takes twice as long, so that's got out of the way.
task warm_up_worker {
  run while @is_dense

  dense = studio.current
  _ = await worker.run(() => verdict.of(dense))
}
