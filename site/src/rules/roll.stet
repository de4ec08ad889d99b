// How the hands may share a roll, when its piece is all that they have to play. The least work
// would often be a lopsided sticking, in which one hand reaches over now and then.
import ./amber
import ./body { Limb }
import ./pattern { Hit }
import ./review
import ./song { Song }
import ./sticking { Stroke }

const both_hands: List<Limb> = [:left_hand, :right_hand]

// The stickings to choose from, which may not all be playable. If none is, any other will do.
pub fn stickings(song: Song) -> List<List<Stroke>> {
  hits = song.pattern.hits.keys()
    .filter(hit => both_hands.any(hand => song.kit.can_reach(hand, hit.piece)))
    .sorted_by(hit => hit.step)
  if hits.is_empty() or hits.any(hit => hit.piece != hits[0].piece) { return [] }

  for hand in both_hands {
    alone = in_turns(hits, hand, hand)
    if amber.is_stretch(song, hand.partner(), hits[0]) and review.is_easy(song, alone) {
      return [alone]
    }
  }

  are_equal = song.drummer.speeds(:left_hand) == song.drummer.speeds(:right_hand)
  if not (are_equal and is_even(song, hits)) { return [] }
  both_hands.flat_map(second => both_hands.map(first => in_turns(hits, first, second)))
}

fn in_turns(hits: [Hit], first: Limb, second: Limb) -> List<Stroke> {
  List.filled_by(hits.size, index => Stroke {
    hit: hits[index],
    limb: if index % 2 == 0 { first } else { second },
  })
}

// Whether the hits are evenly spaced as they're written, and in pairs, all the way round the loop.
fn is_even(song: Song, hits: [Hit]) -> Bool {
  hits.size % 2 == 0
    and hits.all(hit => (hit.step - hits[0].step) * hits.size % song.pattern.length() == 0)
}
