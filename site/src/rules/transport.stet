// Turns a sticking into a performance, a step at a time. Times are in microseconds.
import ./body { Limb }
import ./kit { Spot }
import ./pattern { Step }
import ./song { Song, trip_ms }
import ./sticking { Sticking, Stroke }

pub data Tick { step: Step, starts_at: Int, lasts: Int, strokes: List<Stroke> }

// This holds a place and not a piece, since the piece may be moved afterward.
data Struck { spot: Spot, at: Int }

pub type Transport { next_step: Step, pub readonly next_at: Int, latest: Map<Limb, Struck> }

pub fn Transport.new(starts_at: Int) -> Transport {
  Transport { next_step: 0, next_at: starts_at, latest: Map() }
}

// After a stall, the loop goes on from where it was, and doesn't play what it missed in a burst.
pub fn Transport.wait_until(edit self, time: Int) { @next_at = max(@next_at, time) }

pub fn Transport.advance(edit self, sticking: Sticking, is_slow_motion: Bool = false) -> Tick {
  // A hit sounds only on its own step, and by the limb that it was given to.
  claim every stroke in result.strokes {
    stroke.hit.step == result.step and sticking.limbs.get(stroke.hit) == stroke.limb
  }

  song = sticking.song
  step = if @next_step < song.pattern.length() { @next_step } else { 0 }
  starts_at = @next_at
  lasts = 60_000_000.ceil_div(song.steps_per_minute()) * (if is_slow_motion { 3 } else { 1 })
  strokes = sticking.strokes_at(step).filter(stroke => @is_in_time(song, stroke))
  for stroke in strokes {
    spot = song.kit.target(stroke.limb, stroke.hit.piece)
    @latest[stroke.limb] = Struck { spot, at: starts_at }
  }

  @next_step = (step + 1) % song.pattern.length()
  @next_at += lasts
  Tick { step, starts_at, lasts, strokes }
}

// Within one sticking this is always true. But the song can be edited as it plays, and the new
// sticking may want a limb that the old one has just left somewhere else.
fn Transport.is_in_time(self, song: Song, stroke: Stroke) -> Bool {
  before = @latest.get(stroke.limb) else return true
  spot = song.kit.target(stroke.limb, stroke.hit.piece)
  @next_at - before.at >= trip_ms(song.skill, stroke.limb, before.spot, spot) * 1000
}

// Where in the loop this tick has got to, in steps.
pub fn Tick.position_at(self, time: Int) -> F64 {
  F64(@step) + (F64(time - @starts_at) / F64(@lasts)).clamp(0.0, 0.999)
}
