// The controls above the grid.
import icons { Icon }
import ../player
import ../rules/pattern { Force }
import ./painting
import ./tempo { TempoSlider }

pub view Tools() {
  <div class="tools">
    <div class="cluster">
      <button type="button" class="primary play" on.click={player.play_or_stop()}>
        <Icon name={if player.is_playing { icons.square } else { icons.play }}/>
        if player.is_playing { "Stop" } else { "Play" }
      </button>
      <button
        type="button"
        class="ghost"
        aria-pressed={player.is_slow_motion}
        data-tip="The same sticking, at a third of the speed"
        on.click={player.toggle_slow_motion()}
      >
        <Icon name={icons.snail}/>"Slow motion"
      </button>
    </div>
    <TempoSlider/>
    <div class="segmented" role="group" aria-label="What a click writes">
      for force in Force.all {
        <button
          type="button"
          aria-pressed={painting.brush == force}
          on.click={painting.choose_brush(force)}
        >
          {force.label}
        </button>
      }
    </div>
  </div>
}
