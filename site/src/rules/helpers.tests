import ./kit { Piece }
import ./layouts { Layout }
import ./pattern { Hit, Pattern, Step }
import ./song { Song, Tempo }

// One bar of 4/4 on the standard kit.
pub fn bar_of(tempo: Tempo, rows: [(Piece, Str)]) -> Song {
  var written = Pattern(:four_four, 1)
  for (piece, tab) in rows { written.write_row(piece, tab) }
  Song { pattern: written, kit: Layout.standard.kit(), tempo }
}

pub fn at(step: Step, piece: Piece) -> Hit { Hit { step, piece } }
