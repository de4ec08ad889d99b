// What's drawn over the kit as the playhead passes: a ripple for each stroke, a cross for each
// silent hit, and an arrow for a move that's rushed or impossible.
import ../player
import ../rules/motion
import ../rules/pattern { Hit }
import ../rules/point { heading, svg }
import ../rules/review { Finding, Trip }
import ../rules/sticking { Stroke }
import ../shown

const ripple_ms = 260.0
const trouble_ms = 600.0

// How far a hit's mark is through its life, from 0 to 1. While the loop is stopped, only the step
// that's being looked at has marks.
fn age_of(hit: Hit, life_ms: F64) -> F64? {
  song = shown.song
  length = song.pattern.length()
  if hit.step >= length { return none }  // The loop has been shortened since.
  steps = (song.time_at(try player.position) - song.time_at(F64(hit.step))).floor_mod(F64(length))
  age = steps * song.step_ms() / life_ms
  if age == 0.0 or (player.is_playing and age < 1.0) { age } else { none }
}

fn key_of(hit: Hit) -> Text { "{hit.piece.name} {hit.step}" }

pub view Ripples() {
  live strokes = if player.is_playing {
    player.struck
  } else {
    player.step.map(step => shown.sticking.strokes_at(step)) else []
  }

  for stroke in @strokes key key_of(stroke.hit) {
    Stroke { hit, limb } = stroke
    age = age_of(hit, ripple_ms) else continue
    <circle
      class="ripple limb-{limb.name}"
      transform="translate({svg(motion.strike_point(shown.song.kit, limb, hit.piece))})"
      r={(if limb.pair == :feet { 11.0 } else { 6.0 }) + 10.0 * age}
      opacity={1.0 - age}
    />
  }
}

pub view Troubles() {
  for index, finding in shown.findings key index {
    age = age_of(finding.hit, trouble_ms) else continue
    <g
      class={if finding.is_silent() { "mark-silent" } else { "mark-awkward" }}
      opacity={1.0 - age * age}
    >
      <Mark hit={finding.hit} is_silent={finding.is_silent()}/>
      if finding.trip() is some(trip) and trip.from.piece != trip.to.piece { <Arrow trip={trip}/> }
    </g>
  }
  for hit in player.missed key key_of(hit) {
    age = age_of(hit, trouble_ms) else continue
    <g class="mark-silent" opacity={1.0 - age * age}><Mark hit={hit} is_silent={true}/></g>
  }
}

view Mark(hit: Hit, is_silent: Bool) {
  live piece = hit.piece
  live limb = shown.sticking.limbs.get(hit)
  live spot =
    @limb.map(limb => shown.song.kit.target(limb, @piece)) else shown.song.kit.spot(@piece)

  <g class="place" transform="translate({@spot.x} {@spot.y})">
    <circle class="ring" r={max(@piece.radius, 13) + 1}/>
    if is_silent {
      <circle class="disc" r="6.5"/>
      <path class="cross" d="M -2.6 -2.6 L 2.6 2.6 M 2.6 -2.6 L -2.6 2.6"/>
    }
  </g>
}

view Arrow(trip: Trip) {
  live from = point.at(shown.song.kit.target(trip.limb, trip.from.piece))
  live to = point.at(shown.song.kit.target(trip.limb, trip.to.piece))
  live shape = "M 0 -8 V {8.0 - (@to - @from).length()} m -3.5 5 l 3.5 -5 l 3.5 5"

  <g class="arrow" transform="translate({svg(@from)}) rotate({heading(@to - @from).to_fixed(0)})">
    <path class="arrow-edge" d={@shape}/>
    <path d={@shape}/>
  </g>
}
