// How fast the drummer can take the loop. Whether everything can be played is a much simpler
// question than how best to play it, since giving a hit to one limb forces each hit that clashes
// with it onto the other.
import ./body { Limb, Pair }
import ./chords
import ./pattern { Hit }
import ./song { Song, Tempo, max_tempo, min_tempo }

// `hopeless` counts the hits that no tempo would help. `tempo` is the highest at which all the
// others are played, and is none if even the lowest is too fast.
pub data TopTempo { tempo: Tempo?, hopeless: Int }

pub fn find(song: Song) -> TopTempo {
  (for_hands, for_feet) = (attempted(song, :hands), attempted(song, :feet))
  var trial = copy song, playable = min_tempo - 1, too_fast = max_tempo + 1
  while too_fast - playable > 1 {
    trial.tempo = (playable + too_fast) / 2
    if can_share(trial, :hands, for_hands) and can_share(trial, :feet, for_feet) {
      playable = trial.tempo
    } else {
      too_fast = trial.tempo
    }
  }

  hopeless = song.pattern.hits.size - for_hands.size - for_feet.size
  TopTempo { tempo: Tempo.of(playable), hopeless }
}

fn attempted(song: Song, pair: Pair) -> List<Hit> {
  var hits = List<Hit>()
  for step in 0..song.pattern.length() { hits.append(chords.attempted_at(song, pair, step)) }
  hits
}

// A choice that forces no contradiction leaves the remaining hits free, so it's never taken back.
fn can_share(song: Song, pair: Pair, hits: [Hit]) -> Bool {
  var settled = Set<Hit>()
  for hit in hits {
    if settled.has(hit) { continue }
    forced = consequences(song, hits, hit, body.limb_on(pair, :left))
      else consequences(song, hits, hit, body.limb_on(pair, :right))
      else return false
    for other, _ in forced { settled.add(other) }
  }

  true
}

// All that follows from giving a hit to a limb, or none if that leads to something impossible.
fn consequences(song: Song, hits: [Hit], start: Hit, chosen: Limb) -> Map<Hit, Limb>? {
  var forced = Map<Hit, Limb>(), waiting: List<(Hit, Limb)> = [(start, chosen)]
  while waiting.pop() is some((hit, limb)) {
    if forced.get(hit) == limb { continue }
    if forced.has(hit) or not song.kit.can_reach(limb, hit.piece) { return none }
    forced[hit] = limb
    for other in hits {
      if other != hit and not song.can_play_both(limb, hit, other) {
        waiting.push((other, limb.partner()))
      }
    }
  }

  forced
}
