// Works out the sticking, by choosing among the plans that search.stet finds. It only proposes, and
// `Sticking.offer` decides, so a mistake here or in a search can't break a rule.
import ./amber
import ./body { Pair }
import ./drummer { Drummer }
import ./roll
import ./search { Budget, OutOfTries, Plan }
import ./song { Song, straight }
import ./sticking { Sticking, Stroke }

pub fn work_out(song: Song) -> Sticking {
  claim identical(result.song, song)

  // A hit is silent only if no limb could fit it in among its other hits.
  claim every hit, _ in song.pattern.hits { result.is_settled(hit) }

  work_out_within(song, Int.max_value()) else panic("no search takes that many tries")
}

// The same, but it gives up once its searches have spent a `Budget` of this many tries.
pub fn work_out_within(song: Song, most_tries: Int) -> Sticking? {
  claim if result is some(found) {
    identical(found.song, song) and every hit, _ in song.pattern.hits { found.is_settled(hit) }
  }

  var planner = Planner { budget: Budget(most_tries) }
  strokes = planner.propose(song) catch OutOfTries(_) { return none }
  var sticking = Sticking(song)
  for stroke in strokes { sticking.offer(stroke.hit, stroke.limb) }
  sticking.fill_gaps()
  sticking
}

// The searches for one song share a budget.
type Planner { budget: Budget }

fn Planner.propose(edit self, song: Song) -> List<Stroke> {
  for_hands = as_searched(song, :hands)
  hands = spare_stretch(for_hands, @usual_plan(for_hands))
  feet = @best_plan(as_searched(song, :feet), :feet, _ => true)
  hands.strokes + feet.strokes
}

// The song without what should have no say in how this pair plays.
fn as_searched(take song: Song, pair: Pair) -> Song {
  // The grip has none, unless the hands do cross.
  if pair == :feet or not can_cross(song) { song.drummer.grip = :open_handed }

  // Nor has a swing that moves none of the pair's hits, though it would change which routes merge.
  if song.pattern.hits.all((hit, _) => hit.piece.pair() != pair or song.lateness(hit.step) == 0) {
    song.swing = straight
  }

  song
}

// Whether there's a hi-hat in the beat that a crossed grip can get to without a stretch.
fn can_cross(song: Song) -> Bool {
  hand = song.crossing_hand() else return false
  song.pattern.hits.any((hit, _) => hit.piece == :hi_hat and not amber.is_stretch(song, hand, hit))
}

// The hands' usual sticking. It weighs a stretch against other work, so it may take one that isn't
// needed.
fn Planner.usual_plan(edit self, song: Song) -> Plan {
  if @cheapest_roll(song) is some(plan) { return plan }
  plan = @best_plan(song, :hands, _ => true)
  if song.drummer.grip == :crossed { @uncross_near_stretches(song, plan) } else { plan }
}

// If the usual sticking has a stretch, the hands play the best one with nothing amber, if there is
// one. There can't be if they've no time for some hit.
fn spare_stretch(song: Song, usual: Plan) -> Plan {
  if usual.price.loss.hits > 0 or stretches(song, usual).is_empty() { return usual }
  search.with_nothing_amber(song) else usual
}

fn Planner.cheapest_roll(edit self, song: Song) -> Plan? {
  roll.stickings(song)
    .filter_map(strokes => search.with_every_hit(song, :hands, edit @budget, it => strokes.has(it)))
    .min_by(plan => plan.price)
}

// A crossed grip counts an easy double in a roll as strain, and would stretch to avoid one. So if
// it stretches for a piece where open hands don't, it plays as they do round that piece's hits.
fn Planner.uncross_near_stretches(edit self, song: Song, crossed: Plan) -> Plan {
  if stretches(song, crossed).is_empty() { return crossed }
  uncrossed = Song { ..song, drummer: Drummer { ..song.drummer, grip: :open_handed } }
  open = @best_plan(uncrossed, :hands, _ => true)
  added = stretches(song, crossed).filter(stroke => not open.strokes.has(stroke))
  if added.is_empty() { return crossed }

  far_hits = song.pattern.hits.keys().filter(hit => added.any(it => it.hit.piece == hit.piece))
  mixed = @best_plan(song, :hands, stroke => {
    is_near = far_hits.any(hit => song.is_within_a_beat(hit.step, stroke.hit.step))
    open.strokes.has(stroke) or not (is_near or amber.is_stretch(song, stroke.limb, stroke.hit))
  })

  // When hits are left out, any of the searches may have missed a way to play more.
  [crossed, mixed, open].min_by(plan => (plan.price.loss, stretches(song, plan).size))
    else panic("there are three")
}

fn Planner.best_plan(edit self, song: Song, pair: Pair, allows: fn(Stroke) -> Bool) -> Plan {
  search.with_every_hit(song, pair, edit @budget, allows)
    else search.with_most_hits(song, pair, edit @budget, allows)
}

fn stretches(song: Song, plan: Plan) -> List<Stroke> {
  plan.strokes.filter(stroke => amber.is_stretch(song, stroke.limb, stroke.hit))
}
