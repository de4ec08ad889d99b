// The drum grid. Each hit shows the limb that plays it.
import icons { Icon }
import ../player
import ../rules/kit { Piece }
import ../rules/pattern { Hit, Step }
import ../rules/remarks
import ../shown
import ./painting { Square }

live meter = shown.song.pattern.meter
live length = shown.song.pattern.length()
live findings = Map.of(shown.findings, finding => (finding.hit, finding))

pub view Grid() {
  <div class="frame">
    <p class="hint" aria-hidden="true" style.--steps={@length}>
      "Scroll sideways for the whole loop"<Icon name={icons.move_horizontal}/>
    </p>
    <div class="scroller">
      <div class="grid" role="group" aria-label="Drum grid">
        <div class="names" aria-hidden="true">
          <span></span>
          for piece in Piece.all { <span>{piece.label}</span> }
        </div>
        for step in 0..@length { <Column step={step}/> }
      </div>
    </div>
  </div>
}

view Column(step: Step) {
  live count = Square { step, piece: none }

  <div
    class="step"
    class.now={player.step == step}
    class.awkward={shown.awkward_steps.has(step)}
    class.on-beat={@meter.starts_beat(step)}
    class.new-bar={step > 0 and step % @meter.steps_per_bar == 0}
  >
    <button
      type="button"
      class="plain count"
      id={@count.id()}
      tabindex={if painting.cursor == @count { 0 } else { -1 }}
      aria-label="Show step {@meter.step_name(step)}"
      on.click={player.look_at(step)}
      on.focus={painting.note_focus(@count)}
      on.keydown={painting.move_cursor(event)}
    >
      {@meter.syllable(step)}
    </button>
    for piece in Piece.all { <Cell hit={Hit { step, piece }}/> }
  </div>
}

view Cell(hit: Hit) {
  live square = Square { step: hit.step, piece: hit.piece }
  live force = shown.song.pattern.hits.get(hit)
  live limb = if player.missed.has(hit) { none } else { shown.sticking.limbs.get(hit) }
  live is_silent = @force is not none and @limb is none
  live reason = @findings.get(hit).map(finding => " {remarks.explain(finding)}") else ""
  live description = @force.map(force => "{force.label}, {@limb?.label else "silent"}.{@reason}")

  <button
    type="button"
    class="plain cell force-{@force?.name else "rest"} limb-{@limb?.name else "none"}"
    class.silent={@is_silent}
    class.awkward={@limb is not none and @findings.has(hit)}
    aria-label="{hit.piece.label} {@meter.step_name(hit.step)}"
    aria-pressed={@force is not none}
    title={@description}
    id={@square.id()}
    tabindex={if painting.cursor == @square { 0 } else { -1 }}
    on.click={painting.click(hit, event)}
    on.pointerdown={painting.press(hit, event)}
    on.pointerenter={painting.enter(hit)}
    on.focus={painting.note_focus(@square)}
    on.keydown={painting.move_cursor(event)}
  >
    <span>
      {if @is_silent { "✕" } else { @limb?.side.letter else "" }}
    </span>
  </button>
}
