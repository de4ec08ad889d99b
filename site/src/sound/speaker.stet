// Plays tones through Web Audio. It's a port so that page tests can hear what's played.
import browser
import ../rules/kit { Piece }
import ./audio_clock { AudioClock, Reading }
import ./synth
import ./tone { Tone }

// Times are in microseconds, on the monotonic clock.
pub port Speaker {
  // A browser allows sound only after a click or a key press, so this is called from one.
  wake()
  is_ready() -> Bool

  // When the next tones can be played, which may be later than was planned. Ask before sending
  // them.
  reschedule(planned: Int) -> Int
  play(tone: Tone, at: Int)

  // Cancels the tones that haven't begun, and lets the others ring.
  hush()

  // How long after its time a tone is heard.
  delay() -> Int
}

// `buffers` has the sound of each piece.
data Rig { context: AudioContext, mix: GainNode, buffers: List<AudioBuffer> }
data Cue { source: AudioBufferSourceNode, starts_at: F64 }

var rig: Rig? = none
var cues: List<Cue> = []

// It's set afresh after each `wake`, once the audio is running.
var clock: AudioClock? = none

pub data WebAudio {}

pub WebAudio is Speaker {
  fn wake(self) { start_audio() }
  fn is_ready(self) -> Bool { is_running() }
  fn reschedule(self, planned: Int) -> Int { follow_audio(planned) }
  fn play(self, tone: Tone, at: Int) { add_cue(tone, at) }
  fn hush(self) { cancel_cues() }
  fn delay(self) -> Int { (latency_seconds() * 1e6).to_int_clamped(0, 500_000) }
}

action start_audio() {
  restart if running

  @clock = none
  if @rig is none and window.supports("AudioContext") { @rig = build_rig() }
  context = @rig?.context else return
  await context.resume()
}

fn is_running() -> Bool { @rig is some(ready) and ready.context.state == :running }

fn follow_audio(planned: Int) -> Int {
  page = Clock.monotonic_micros()
  seconds = @rig?.context.current_time else return max(planned, page)
  now = Reading { page, audio: (seconds * 1e6).to_int_clamped() }
  if @clock is none and is_running() { @clock = AudioClock(now) }
  if edit @clock is some(clock) { clock.reschedule(planned, now) } else { max(planned, page) }
}

fn add_cue(tone: Tone, at: Int) {
  ready = @rig else return

  // Until the audio has started, the drummer goes on without it.
  starts_at = F64(@clock?.audio_time(at) else return) / 1e6
  now = ready.context.current_time
  @cues.retain(cue => cue.starts_at > now)
  cue = Cue { source: connect(ready, tone), starts_at }
  cue.source.start(cue.starts_at)
  @cues.push(cue)
}

fn cancel_cues() {
  now = @rig?.context.current_time else return
  for cue in @cues {
    if cue.starts_at > now { cue.source.stop() }
  }
}

fn latency_seconds() -> F64 {
  context = @rig?.context else return 0.0
  if context.supports("outputLatency") { context.output_latency } else { 0.0 }
}

fn build_rig() -> Rig {
  context = AudioContext()
  mix = GainNode(context, gain: 0.55)
  limiter = DynamicsCompressorNode(context, threshold: -9, knee: 6, ratio: 8, attack: 0.002)
  mix.connect(limiter)
  limiter.connect(context.destination)
  Rig { context, mix, buffers: Piece.all.map(buffer_of) }
}

fn buffer_of(piece: Piece) -> AudioBuffer {
  samples = synth.samples(piece)
  buffer = AudioBuffer(length: samples.size, sample_rate: synth.sample_rate)
  buffer.copy_to_channel(samples, 0)
  buffer
}

fn connect(ready: Rig, tone: Tone) -> AudioBufferSourceNode {
  source = AudioBufferSourceNode(
    ready.context,
    buffer: ready.buffers[Int(tone.piece)],
    playback_rate: tone.pitch,
  )
  filter = BiquadFilterNode(ready.context, type: :lowpass, frequency: tone.brightest_hz)
  volume = GainNode(ready.context, gain: tone.volume)
  panner = StereoPannerNode(ready.context, pan: tone.pan)
  source.connect(filter)
  filter.connect(volume)
  volume.connect(panner)
  panner.connect(ready.mix)
  source
}
