// How one stroke colors its piece's sound.
import ../rules/body { Limb }
import ../rules/kit { Kit, Piece }
import ../rules/pattern { Force }

// `pitch` is a ratio, and `pan` goes from -1 on the left to 1 on the right.
pub data Tone { piece: Piece, volume: F64, pitch: F64, brightest_hz: F64, pan: F64 }

table loudness(force: Force) -> F64 {
  :ghost  => 0.22
  :normal => 0.62
  :accent => 1.0
}

// The left side is a little lower, softer and darker than the right. The kit is heard from the
// stool.
pub fn of(setup: Kit, piece: Piece, limb: Limb, force: Force) -> Tone {
  is_left = limb.side == :left
  Tone {
    piece,
    volume: loudness(force) * (if is_left { 0.92 } else { 1.0 }),
    pitch: if is_left { 0.975 } else { 1.015 },
    brightest_hz: (if is_left { 8000.0 } else { 11_000.0 }) + 5000.0 * loudness(force),
    pan: 0.8 * F64(setup.spot(piece).x) / F64(kit.floor_half_width),
  }
}
