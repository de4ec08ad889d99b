// What a pair of limbs can do on one step, however much time they have.
import ./body { Pair }
import ./pattern { Hit, Step }
import ./song { Song }
import ./sticking { Stroke }

// Each way for the pair to play none, one or two of these simultaneous hits.
pub fn ways_to_play(song: Song, pair: Pair, hits: [Hit]) -> List<List<Stroke>> {
  var ways: List<List<Stroke>> = [[]]
  for side in body.Side.all {
    limb = body.limb_on(pair, side)
    in_reach = hits.filter(hit => song.kit.can_reach(limb, hit.piece))
    for way in copy ways {
      for hit in in_reach {
        if way.all(stroke => stroke.hit != hit) { ways.push(way + [Stroke { hit, limb }]) }
      }
    }
  }

  ways
}

// The hits on this step that the pair sets out to play. The others are out of reach, or are the
// least important of too many at once, so no tempo would help them.
pub fn attempted_at(song: Song, pair: Pair, step: Step) -> List<Hit> {
  ways = ways_to_play(song, pair, song.pattern.hits_at(step))
  best = ways.max_by(way => worth(way)) else panic("resting is always a way")
  best.map(stroke => stroke.hit)
}

// More hits come first, and then more important ones. The toms are equals, and the higher is kept.
fn worth(way: [Stroke]) -> (Int, Int, Int) {
  importance = way.sum(stroke => stroke.hit.piece.importance)
  (way.size, importance, -way.sum(stroke => Int(stroke.hit.piece)))
}
