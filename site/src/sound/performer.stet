// The only code that sends tones to the speaker, as the claims in app.stet make sure.
import ../rules/pattern { Hit }
import ../rules/song { Song }
import ../rules/sticking { Sticking, Stroke }
import ../rules/transport { Tick, Transport }
import ./speaker { Speaker }
import ./tone { Tone }

pub fn play_step(edit performance: Transport, sticking: Sticking, is_slow_motion: Bool) -> Tick {
  // The speaker gets one tone for each of the tick's strokes, at the tick's time, and no other.
  claim Speaker.play.calls.size == result.strokes.size
  claim every index, call in Speaker.play.calls {
    call.args.at == result.starts_at
      and identical(call.args.tone, tone_of(sticking.song, result.strokes[index]))
  }

  // That tick is the transport's next one.
  claim Transport.advance.calls.size == 1
  claim every Transport.advance(after, given, _) returned tick {
    tick == result and identical(given, sticking) and identical(after, performance)
  }

  tick = performance.advance(sticking, is_slow_motion: is_slow_motion)
  for stroke in tick.strokes { Speaker.play(tone_of(sticking.song, stroke), tick.starts_at) }
  tick
}

// Sounds one hit by itself, if a limb has taken it.
pub fn preview(sticking: Sticking, hit: Hit, at: Int) {
  claim Speaker.play.calls.size == (if sticking.limbs.has(hit) { 1 } else { 0 })
  claim before Speaker.play(sent, _) {
    sticking.limbs.get(hit) is some(limb)
      and identical(sent, tone_of(sticking.song, Stroke { hit, limb }))
  }

  limb = sticking.limbs.get(hit) else return
  Speaker.play(tone_of(sticking.song, Stroke { hit, limb }), at)
}

fn tone_of(song: Song, stroke: Stroke) -> Tone {
  claim result.piece == stroke.hit.piece
  claim (result.pitch < 1.0) == (stroke.limb.side == :left)

  force = song.pattern.hits.get(stroke.hit) else panic("only written hits are played")
  tone.of(song.kit, stroke.hit.piece, stroke.limb, force)
}
