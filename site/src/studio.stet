// The song that's being worked on, and all that follows from it.
import ./rules/grooves { Groove }
import ./rules/kit { Piece }
import ./rules/layouts { Layout }
import ./rules/pattern { Force, Hit }
import ./rules/placing
import ./rules/point { Point }
import ./rules/review
import ./rules/search
import ./rules/song { Song, Tempo }
import ./rules/top_tempo

const first_song = Song {
  pattern: Groove.demo.pattern(),
  kit: Layout.standard.kit(),
  tempo: Groove.demo.tempo,
}

pub var current = first_song

pub live sticking = search.work_out(@current)
pub live findings = review.findings(@sticking)
pub live awkward_steps = review.awkward_steps(@current, @findings)
pub live top = top_tempo.find(@current)

pub fn write(hit: Hit, force: Force?) { @current.pattern.set(hit, force) }

pub fn set_tempo(tempo: Tempo) { @current.tempo = tempo }

pub fn move_piece(piece: Piece, to: Point) { placing.move(edit @current.kit, piece, to) }
