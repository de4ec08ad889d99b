// The controls for the tempo and the swing, and the top playable tempo.
import ../rules/song { Swing, Tempo, max_swing, max_tempo, min_tempo, straight }
import ../shown
import ../studio
import ./dragging
import ./typed

// The slider's track turns red from here on.
live playable_percent =
  ((shown.top.tempo else min_tempo) - min_tempo) * 100 / (max_tempo - min_tempo)

live sliding = dragging.drag<()>()

task finish_drag {
  run while @sliding.has_begun

  await dragging.release()
  @sliding.end()
}

// The browser goes on with a slider's drag after it's been called off, so the rest is ignored.
fn slide_to(tempo: Tempo) {
  if not @sliding.is_called_off { studio.slide_tempo(tempo) }
}

fn use_typed_tempo(text: Str) {
  advice = "Choose a tempo from {min_tempo} to {max_tempo}."
  tempo = typed.number(text, advice, bpm => Tempo.of(bpm)) else return
  studio.set_tempo(tempo)
}

pub view TempoSlider() {
  <div class="tempo">
    <span>"Tempo"</span>
    <span class="track">
      <span class="playable" style.width="{@playable_percent}%"></span>
      <input
        type="range"
        aria-label="Tempo"
        min={min_tempo}
        max={max_tempo}
        value={studio.current.tempo}
        on.pointerdown={@sliding.begin(())}
        on.pointercancel={studio.revert()}
        on.input={slide_to(value)}
        on.change={studio.settle()}
      />
    </span>
    <input
      class="reading"
      inputmode="numeric"
      aria-label="Beats per minute"
      value="{studio.current.tempo}"
      on.change={use_typed_tempo(value)}
    />
    <span>"bpm"</span>
  </div>
}

fn use_typed_swing(text: Str) {
  advice = "Choose a swing from {straight} to {max_swing}, as a whole percent."
  swing = typed.number(text, advice, percent => Swing.of(percent)) else return
  studio.set_swing(swing)
}

pub view SwingField() {
  <div class="swing">
    <label for="swing">"Swing"</label>
    <input
      id="swing"
      class="reading"
      inputmode="numeric"
      disabled={not studio.current.pattern.meter.can_swing()}
      value="{studio.current.swing}"
      on.change={use_typed_swing(value)}
    />
    <span>"%"</span>
  </div>
}

pub view TopTempoPanel() {
  live hopeless = shown.top.hopeless

  <section
    class="top"
    class.over={studio.current.tempo > (shown.top.tempo else 0)}
    aria-labelledby="top-title"
  >
    <h2 id="top-title">"Top playable tempo"</h2>
    if shown.song.pattern.hits.size == @hopeless {
      <p class="figure"><b>"–"</b></p>
      <p class="margin">"There's nothing to play."</p>
    } else if shown.top.tempo is some(limit) {
      <p class="figure"><b>"{limit}{if limit == max_tempo { "+" } else { "" }}"</b>" bpm"</p>
      <p class="margin">{describe_margin(studio.current.tempo, limit)}</p>
      <button type="button" class="small" on.click={studio.set_tempo(limit)}>
        "Go to {limit}"
      </button>
    } else {
      <p class="figure"><b>"<{min_tempo}"</b>" bpm"</p>
      <p class="margin">"Even the lowest tempo is too fast."</p>
    }
    if @hopeless > 0 {
      <p class="caveat">
        "Not counting {@hopeless.with_noun("hit", "hits")} that no tempo can save."
      </p>
    }
  </section>
}

fn describe_margin(tempo: Tempo, limit: Tempo) -> Text {
  if tempo > limit { return "You're {tempo - limit} bpm over." }
  if limit == max_tempo { return "Any tempo will do." }
  if tempo == limit {
    "You're right at the limit."
  } else {
    "You have {limit - tempo} bpm to spare."
  }
}
