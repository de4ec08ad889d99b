// The controls above the grid.
import icons { Icon }
import ../player
import ../rules/pattern { Force, Meter, max_bars }
import ../studio
import ./painting
import ./tempo { SwingField, TempoSlider }

pub view Tools() {
  <div class="tools">
    <PlayButtons/>
    <div class="timing"><TempoSlider/><SwingField/></div>
    <Brushes/>
    <LoopShape/>
  </div>
}

view PlayButtons() {
  <div class="cluster">
    <button
      type="button"
      class="primary play"
      data-tip="Play or stop"
      data-tip-keys="Space"
      on.click={player.play_or_stop()}
    >
      <Icon name={if player.is_playing { icons.square } else { icons.play }}/>
      if player.is_playing { "Stop" } else { "Play" }
    </button>
    <button
      type="button"
      class="ghost"
      aria-pressed={player.is_slow_motion}
      data-tip="The same sticking, at a third of the speed"
      on.click={player.toggle_slow_motion()}
    >
      <Icon name={icons.snail}/>"Slow motion"
    </button>
  </div>
}

view Brushes() {
  <div class="segmented" role="group" aria-label="What a click writes">
    for force in Force.all {
      <button
        type="button"
        aria-pressed={painting.brush == force}
        on.click={painting.choose_brush(force)}
      >
        {force.label}
      </button>
    }
  </div>
}

view LoopShape() {
  live written = studio.current.pattern

  <div class="cluster">
    <select aria-label="Meter" value={@written.meter} on.change={studio.set_meter(value)}>
      for meter in Meter.all { <option value={meter.name}>{meter.label}</option> }
    </select>
    <select
      aria-label="Length"
      value={@written.bars}
      on.change={studio.set_pattern(@written.with_bars(value))}
    >
      for bars in 1..=max_bars {
        <option value="{bars}">{bars.with_noun("bar", "bars")}</option>
      }
    </select>
    <button
      type="button"
      class="ghost"
      disabled={@written.hits.size == 0}
      on.click={studio.clear()}
    >
      <Icon name={icons.eraser}/>"Clear"
    </button>
  </div>
}
