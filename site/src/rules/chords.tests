import random
import ./helpers { at, bar_of, dragged_kit }
import ./kit { Piece, Spot }
import ./model

test "each set of hits at once is thinned out as the model does it, on many kits" {
  set_time_limit(120s)
  for seed in 0..150 {
    var rng = random.new(seed)
    empty = Song { ..bar_of(90, []), kit: dragged_kit(edit rng) }
    for pair in Pair.all {
      pieces = Piece.all.filter(piece => piece.pair() == pair)
      for chosen in 0..1 << pieces.size {
        var song = copy empty
        for index, piece in pieces {
          if (chosen >> index) % 2 == 1 { song.pattern.set(at(5, piece), :normal) }
        }

        expect Set.of(attempted_at(song, pair, 5)) == Set.of(model.attempted(song))
      }
    }
  }
}

test "of three toms the lowest goes, even if only one hand reaches another of them" {
  var song = bar_of(90, [(:high_tom, "x"), (:mid_tom, "x"), (:floor_tom, "x")])
  song.kit.spots[Int(Piece.mid_tom)] = Spot { x: each(-100, 100), y: 0 }
  expect Set.of(attempted_at(song, :hands, 0)) == Set.of([at(0, :high_tom), at(0, :mid_tom)])
}
