// How fast the drummer can take the loop. Whether everything can be played is a much simpler
// question than how best to play it, since any one route to each position of the limbs will do.
import ./body { Pair }
import ./chords
import ./pattern { Hit }
import ./song { Song, Tempo, max_tempo, min_tempo }
import ./span { Spans }
import ./sticking { Stroke }

// `hopeless` counts the hits that no tempo would help. `tempo` is the highest at which all the
// others are played, and is none if even the lowest is too fast.
pub data TopTempo { tempo: Tempo?, hopeless: Int }

pub fn find(song: Song) -> TopTempo {
  (for_hands, for_feet) = (attempted(song, :hands), attempted(song, :feet))
  var trial = copy song, playable = min_tempo - 1, too_fast = max_tempo + 1
  while too_fast - playable > 1 {
    trial.tempo = (playable + too_fast) / 2
    if can_share(trial, :hands, for_hands) and can_share(trial, :feet, for_feet) {
      playable = trial.tempo
    } else {
      too_fast = trial.tempo
    }
  }

  hopeless = song.pattern.hits.size - for_hands.size - for_feet.size
  TopTempo { tempo: Tempo.of(playable), hopeless }
}

fn attempted(song: Song, pair: Pair) -> List<Hit> {
  var hits = List<Hit>()
  for step in 0..song.pattern.length() { hits.append(chords.attempted_at(song, pair, step)) }
  hits
}

fn can_share(song: Song, pair: Pair, hits: [Hit]) -> Bool {
  horizon = span.steps_for(song, span.longest_trip_ns(song, pair))
  var reached: List<Spans> = [[none, none]]
  for hit in hits.sorted_by(hit => hit.step) {
    var further = Map<Int, Spans>()
    for side in body.Side.all {
      limb = body.limb_on(pair, side)
      if not song.kit.can_reach(limb, hit.piece) { continue }
      for spans in reached {
        var next = copy spans
        if span.extend(edit next, song, Stroke { hit, limb }) {
          further[span.position(next, hit.step, horizon)] = next
        }
      }
    }

    if further.size == 0 { return false }
    reached = further.values()
  }

  true
}
