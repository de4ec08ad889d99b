import random
import ./body { Skill }
import ./kit { Kit, Piece, Spot }
import ./layouts { Layout }
import ./pattern { Hit, Meter, Pattern, Step }
import ./song { Song, Tempo }

// One bar of 4/4 on the standard kit.
pub fn bar_of(tempo: Tempo, rows: [(Piece, Str)]) -> Song {
  var written = Pattern(:four_four, 1)
  for (piece, tab) in rows { written.write_row(piece, tab) }
  Song { pattern: written, kit: Layout.standard.kit(), tempo }
}

pub fn at(step: Step, piece: Piece) -> Hit { Hit { step, piece } }

// A song whose hits are bunched on either side of the seam, so that they compete for limbs.
pub data Tangle {
  hits: List<(NearSeam, Piece)>,
  moves: List<(Piece, Spot)>,
  has_double_pedal: Bool,
  meter: Meter,
  tempo: Tempo,
  skill: Skill,
}

pub type NearSeam = Int where -3 <= it <= 3

pub fn Tangle.song(self, most_hits: Int) -> Song {
  var written = Pattern(@meter, 1)
  for (offset, piece) in @hits[..min(@hits.size, most_hits)] {
    written.set(at(offset.floor_mod(written.length()), piece), :normal)
  }

  var moved = Kit { ..Layout.standard.kit(), has_double_pedal: @has_double_pedal }
  for (piece, spot) in @moves[..min(@moves.size, 2)] { moved.spots[Int(piece)] = spot }
  Song { pattern: written, kit: moved, tempo: @tempo, skill: @skill }
}

// Two bars in which each cell has this chance of a hit.
pub fn scattered(seed: Int, percent: Int, tempo: Tempo) -> Song {
  var rng = random.new(seed), written = Pattern(:four_four, 2)
  for step in 0..32 {
    for piece in Piece.all {
      if rng.below(100) < percent { written.set(at(step, piece), :normal) }
    }
  }

  Song { pattern: written, kit: Layout.standard.kit(), tempo }
}
