// Plays the loop, and keeps the playhead that the grid and the stage follow.
import ./rules/handover
import ./rules/pattern { Hit, Step }
import ./rules/transport { Tick, Transport }
import ./shown
import ./sound/performer
import ./sound/speaker { Speaker }

pub var is_playing = false
pub var is_slow_motion = false
var playhead: F64? = none
var recent_ticks: List<Tick> = []

// Each step's latest tick, if it was heard in the last second.
var just_heard = Map<Step, Tick>()

pub live struck = @just_heard.values().flat_map(tick => tick.strokes)
pub live missed = Set.of(@just_heard.values().flat_map(tick => tick.missed))

// In steps from the start of the loop. It's none while the drummer rests.
pub live position = if @playhead is some(at) and at < F64(shown.song.pattern.length()) {
  some(at)
} else {
  none
}

pub live step: Step? = @position.map(at => at.floor().to_int_clamped(0, pattern.max_steps - 1))

pub fn play_or_stop() {
  if @is_playing { return stop() }
  Speaker.wake()
  @is_playing = true
}

fn stop() {
  Speaker.hush()
  @is_playing = false
  @playhead = none
  @recent_ticks = []
  @just_heard = Map()
}

// Freezes the drummer on a step, or lets go if that's the step that's showing.
pub fn look_at(chosen: Step) {
  was_showing = not @is_playing and @step == chosen
  stop()
  if not was_showing { @playhead = F64(chosen) }
}

pub fn toggle_slow_motion() { @is_slow_motion = not @is_slow_motion }

// Sounds a hit that's just been written, if a limb has taken it.
pub action audition(hit: Hit) {
  restart if running

  if @is_playing { return }
  Speaker.wake()
  await speaker_ready()

  // Play may have been pressed meanwhile, and then the limbs are taken.
  if @is_playing { return }
  performer.preview(shown.sticking, hit, Speaker.reschedule(Clock.monotonic_micros()))
}

// Audio takes a moment to start. If it hasn't within a second, the drummer goes on without it.
fn speaker_ready() {
  for _ in 0..40 {
    if Speaker.is_ready() { return }
    await sleep(25ms)
  }
}

task perform {
  run while @is_playing

  await speaker_ready()
  await play_loop()
}

// This goes by a timer, since a hidden tab gets no frames.
fn play_loop() {
  // A second transport wouldn't know where the limbs are.
  claim before Transport.new(_) { not Transport.new called }

  var performance = Transport(Clock.monotonic_micros() + handover.lookahead().micros())
  var sticking = copy shown.sticking
  loop {
    await sleep(25ms)
    now = Clock.monotonic_micros()
    performance.wait_until(Speaker.reschedule(performance.next_at))
    while performance.next_at < now + handover.lookahead(is_dense: shown.is_dense).micros() {
      handover.take_up(edit sticking, shown.sticking, performance, shown.is_dense, @is_slow_motion)
      tick = performer.play_step(edit performance, sticking, @is_slow_motion)
      @recent_ticks.push(tick)
    }

    @recent_ticks.retain(tick => tick.starts_at + tick.lasts > now - 1s.micros())
  }
}

task follow_sound {
  run while @is_playing

  loop {
    _ = await Window.next_frame()
    heard = Clock.monotonic_micros() - Speaker.delay()
    begun = @recent_ticks.filter(tick => tick.starts_at <= heard)
    @just_heard = Map.of(begun, tick => (tick.step, tick))
    tick = begun.last() else continue
    @playhead = tick.position_at(heard)
  }
}
