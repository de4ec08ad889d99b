// Makes the sound of each piece from sine waves, square waves and noise.
import math { tau }
import random
import ../rules/kit { Piece }

pub const sample_rate = 44_100

// How long each piece rings, in seconds, and how loud its peak is.
table shape(piece: Piece) -> (F64, F64) {
  :crash     => (2.0, 0.55)
  :ride      => (1.5, 0.3)
  :hi_hat    => (0.18, 0.36)
  :high_tom  => (0.55, 0.75)
  :mid_tom   => (0.65, 0.78)
  :snare     => (0.4, 0.85)
  :floor_tom => (0.9, 0.85)
  :kick      => (0.45, 1.0)
  :hat_pedal => (0.14, 0.24)
}

pub fn samples(piece: Piece) -> List<F32> {
  (seconds, level) = shape(piece)
  count = (seconds * F64(sample_rate)).to_int_clamped(1, 1_000_000)
  var rng = random.new(Int(piece)), wave = List<F64>()
  for index in 0..count {
    wave.push(voice(piece, F64(index) / F64(sample_rate), rng.float() * 2.0 - 1.0))
  }

  for _ in 0..2 { high_pass(edit wave, lowest_hz(piece)) }
  peak = wave.map(sample => sample.abs()).max() else panic("a wave has samples")

  // The last quarter fades out, so that the end doesn't click.
  List.filled_by(
    count,
    index => F32(wave[index] / peak * level * min(1.0, 4.0 * F64(count - index) / F64(count))),
  )
}

fn voice(piece: Piece, time: F64, noise: F64) -> F64 {
  match piece {
    :kick => skin(time, 52.0, 2.4) * decay(time, 0.11) + noise * 0.25 * decay(time, 0.004)
    :snare => snare(time, noise)
    :high_tom => tom(time, noise, 165.0)
    :mid_tom => tom(time, noise, 124.0)
    :floor_tom => tom(time, noise, 83.0)
    :hi_hat => (metal(time, 1.5) + noise * 0.7) * decay(time, 0.03)
    :hat_pedal => (metal(time, 1.3) + noise * 0.4) * min(time / 0.004, 1.0) * decay(time, 0.02)
    :crash => (metal(time, 1.1) * 1.5 + noise * 0.7) * (decay(time, 0.55) + decay(time, 0.06))
    :ride => metal(time, 1.9) * decay(time, 0.45)
      + noise * (0.6 * decay(time, 0.015) + 0.14 * decay(time, 0.5))
  }
}

fn decay(time: F64, seconds: F64) -> F64 { (-time / seconds).exp() }

// A struck head starts sharp, by `bend` times its pitch, and quickly settles.
fn skin(time: F64, hz: F64, bend: F64) -> F64 {
  settling = 0.022
  (tau * hz * (time + bend * settling * (1.0 - decay(time, settling)))).sin()
}

fn tom(time: F64, noise: F64, hz: F64) -> F64 {
  overtone = skin(time, hz * 1.59, 0.3) * 0.35 * decay(time, 0.06)
  skin(time, hz, 0.6) * decay(time, 19.0 / hz) + overtone + noise * 0.25 * decay(time, 0.008)
}

fn snare(time: F64, noise: F64) -> F64 {
  shell =
    skin(time, 185.0, 0.4) * decay(time, 0.045) + skin(time, 330.0, 0.2) * 0.5 * decay(time, 0.035)
  shell + noise * 0.85 * decay(time, 0.065)
}

const metal_hz = [205.3, 304.4, 369.6, 522.7, 540.0, 800.0]

// Square waves whose pitches share no harmonics clang like a cymbal.
fn metal(time: F64, pitch: F64) -> F64 {
  var sum = 0.0
  for hz in metal_hz {
    cycles = time * hz * pitch
    sum += if cycles - cycles.floor() < 0.5 { 1.0 } else { -1.0 }
  }

  sum / F64(metal_hz.size)
}

table lowest_hz(piece: Piece) -> F64 {
  :hi_hat             => 6000.0
  :hat_pedal or :ride => 3200.0
  :crash              => 1800.0
  else                => 10.0
}

fn high_pass(edit wave: List<F64>, hz: F64) {
  follow = 1.0 - (-tau * hz / F64(sample_rate)).exp()
  var low = 0.0
  for edit sample in wave {
    low += (sample - low) * follow
    sample -= low
  }
}
