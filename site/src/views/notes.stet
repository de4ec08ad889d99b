// What the drummer makes of the loop.
import icons { Icon }
import ../player
import ../rules/pattern { Hit }
import ../rules/remarks { Remark }
import ../shown
import ./painting { Square }

live all_remarks = remarks.gather(shown.findings)
live written = shown.song.pattern.hits.size
live silent = shown.findings.count(finding => finding.is_silent())
live awkward = shown.findings.size - @silent

// On a small screen, the square and the stage may both be out of sight.
fn show(hit: Hit) {
  player.look_at(hit.step)
  Window.scroll_into_view(Square { step: hit.step, piece: hit.piece }.id())
  Window.scroll_into_view("stage")
}

pub view Notes() {
  <section class="panel notes" aria-labelledby="notes-title">
    <h2 id="notes-title">"The drummer says"</h2>
    <p class="tally" role="status">
      <span>"{shown.sticking.limbs.size} of {@written} played"</span>
      if @silent > 0 { <span class="is-silent">"{@silent} silent"</span> }
      if @awkward > 0 { <span class="is-awkward">"{@awkward} awkward"</span> }
    </p>
    if @written == 0 {
      <p class="verdict">
        <Icon name={icons.drum}/>"Give me something to play. Click a few squares in the grid."
      </p>
    } else if @all_remarks.is_empty() {
      <p class="verdict">
        <Icon name={icons.thumbs_up}/>"That sits well. I could play it all night."
      </p>
    } else {
      <ul>
        for remark in @all_remarks key "{remark.piece.name} {remark.text}" {
          <Note remark={remark}/>
        }
      </ul>
    }
  </section>
}

view Note(remark: Remark) {
  <li class={if remark.is_silent { "is-silent" } else { "is-awkward" }}>
    <h3>
      "{remark.piece.label} "
      <span>
        {if remark.is_silent { "silent" } else { "awkward" }}
      </span>
    </h3>
    <p>{remark.text}</p>
    <div class="moments">
      for finding in remark.findings key finding.hit.step {
        name = shown.song.pattern.meter.step_name(finding.hit.step)
        <button
          type="button"
          class="plain"
          class.showing={player.step == finding.hit.step}
          aria-label="Show {remark.piece.label} at {name}"
          on.click={show(finding.hit)}
        >
          <Icon name={icons.eye}/>{name}
        </button>
      }
    </div>
  </li>
}
