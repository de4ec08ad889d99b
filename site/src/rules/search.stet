// The three searches for how a pair of limbs can play the loop. Each goes through it a step at a
// time, and keeps the cheapest route to each position that the pair can be in. planner.stet chooses
// among the plans that they find.
import ./amber
import ./body { Pair }
import ./chords
import ./costs
import ./pattern { Hit, Step }
import ./price { Loss, Price, highest_price }
import ./route { Route, Trail, Way }
import ./song { Song }
import ./span
import ./sticking { Stroke }

// When hits have to be left out, there are too many routes to follow them all.
const most_routes = 200

// The strokes of a finished route, and its price, seam and all.
pub data Plan { strokes: List<Stroke>, price: Price }

// How long the searches may go on. A try is one way of continuing one route.
pub type Budget { pub readonly tries_left: Int }
pub type OutOfTries {}

pub fn Budget.new(tries: Int) -> Budget { Budget { tries_left: tries } }

fn Budget.spend(edit self, tries: Int) {
  @tries_left -= tries
  if @tries_left < 0 { fail OutOfTries {} }
}

// The cheapest way to play every hit that the pair attempts, if there's time for them all.
pub fn with_every_hit(
  song: Song,
  pair: Pair,
  edit budget: Budget,
  allows: fn(Stroke) -> Bool,
) -> Plan? {
  longest_ns = span.longest_trip_ns(song, pair)
  horizon = amber.steps_to_relax(song, longest_ns)
  var trail = Trail()
  for step in 0..song.pattern.length() {
    attempted = chords.attempted_at(song, pair, step)
    if attempted.is_empty() { continue }
    ways = ways_to_play_all(song, pair, attempted, allows)
    budget.spend(trail.ends().size * ways.size)
    routes = trail.follow(song, ways, step, span.extend)
    trail.add(ways, all_that_may_win(song, routes, step, longest_ns, horizon))
  }

  cheapest_plan(song, pair, trail, (_, _) => true)
}

// A good way to play as many hits as there's time for. On a long, dense beat it may not be the
// best.
pub fn with_most_hits(
  song: Song,
  pair: Pair,
  edit budget: Budget,
  allows: fn(Stroke) -> Bool,
) -> Plan {
  // Here all gaps that leave time for any trip count as alike.
  horizon = span.steps_for(song, span.longest_trip_ns(song, pair))
  var trail = Trail()
  for step in 0..song.pattern.length() {
    attempted = chords.attempted_at(song, pair, step)
    if attempted.is_empty() { continue }

    // When time is short, a hit that was set aside may be the best one to play.
    hits = song.pattern.hits_at(step).filter(hit => hit.piece.pair() == pair)
    ways = chords.ways_to_play(song, pair, hits)
      .filter(strokes => strokes.all(allows))
      .map(strokes => weigh(song, strokes, hits, attempted))
    budget.spend(trail.ends().size * ways.size)
    routes = trail.follow(song, ways, step, span.extend, horizon: horizon)
    trail.add(ways, most_promising(routes))
  }

  cheapest_plan(song, pair, trail, (_, _) => true) else panic("a route can always rest")
}

// The cheapest way for the hands to play all that they attempt with no stretch, no rush and no
// crossed arms, if there is one. Most routes end early, so this is short. It has no budget, since
// its tries could make an ordinary beat dense, and then a change would be heard later.
pub fn with_nothing_amber(song: Song) -> Plan? {
  longest_ns = span.longest_trip_ns(song, :hands)

  // A gap that's just enough for a trip leaves it rushed, which here ends a route. So a gap is long
  // only if no trip could be rushed in it, or the one route that stays easy might give way to a
  // cheaper one that doesn't. This rests on reasoning alone: no drawn beat has failed without it.
  horizon = amber.steps_to_relax(song, amber.unrushed_ns(longest_ns))
  var trail = Trail()
  for step in 0..song.pattern.length() {
    attempted = chords.attempted_at(song, :hands, step)
    if attempted.is_empty() { continue }
    ways =
      ways_to_play_all(song, :hands, attempted, it => not amber.is_stretch(song, it.limb, it.hit))
    routes = trail.follow(song, ways, step, span.extend_at_ease, may_cross_arms: false)
    trail.add(ways, all_that_may_win(song, routes, step, longest_ns, horizon))
  }

  cheapest_plan(
    song,
    :hands,
    trail,
    (route, strokes) => route.closes_at_ease(song, :hands, strokes),
  )
}

fn ways_to_play_all(song: Song, pair: Pair, hits: [Hit], allows: fn(Stroke) -> Bool) -> List<Way> {
  chords.ways_to_play(song, pair, hits)
    .filter(strokes => strokes.size == hits.size and strokes.all(allows))
    .map(strokes => weigh(song, strokes, hits, hits))
}

fn weigh(song: Song, strokes: [Stroke], hits: [Hit], attempted: [Hit]) -> Way {
  skipped = hits.filter(hit => strokes.all(stroke => stroke.hit != hit))
  cost = skipped.sum(hit => costs.of_silence(song, hit))
    + strokes.sum(stroke => costs.of_stroke(song, stroke.limb, stroke.hit))
  Way { strokes, price: Price { loss: Loss.of(skipped, song.pattern.meter, attempted), cost } }
}

// Routes that differ only in long gaps, of `horizon` steps or more, have the same costs ahead of
// them, except for hurrying. So one can go if another is cheaper even after the most hurry that
// those gaps could cause.
fn all_that_may_win(
  song: Song,
  take routes: List<Route>,
  step: Step,
  longest_ns: Int,
  horizon: Int,
) -> List<Route> {
  var to_beat = Map<Int, Int>()
  for route in routes {
    var at_worst = route.price.cost
    for held in route.spans {
      span = held else continue
      for gap in [span.first.step + 1, step + 1 - span.latest.step] {
        if gap < horizon { continue }
        percent = amber.percent_at_most(song, longest_ns, song.least_slices(gap))
        at_worst += costs.of_hurry(song, percent)
      }
    }

    edit least = to_beat.get_or_insert(route.position(step, horizon), at_worst)
    least = min(least, at_worst)
  }

  routes.retain(route => route.price.cost <= to_beat[route.position(step, horizon)])
  routes
}

// A route that's already four hits behind the best isn't likely to catch up.
fn most_promising(take routes: List<Route>) -> List<Route> {
  routes.sort_with((a, b) => a.price < b.price)  // `sort_by` would copy each price.
  routes.truncate(most_routes)
  fewest_silent = routes[0].price.loss.hits
  routes.retain(route => route.price.loss.hits < fewest_silent + 4)
  routes
}

// The cheapest of the finished routes, once the way back to its start is paid for.
fn cheapest_plan(
  song: Song,
  pair: Pair,
  trail: Trail,
  can_close: fn(Route, [Stroke]) -> Bool,
) -> Plan? {
  var best: Plan? = none, least = highest_price
  for route in trail.ends() {
    if route.price >= least { continue }
    strokes = trail.strokes_to(route)
    if not can_close(route, strokes) { continue }
    price = route.price.plus(Price { cost: route.cost_of_seam(song, pair, strokes) })
    if price < least { (best, least) = (Plan { strokes, price }, price) }
  }

  best
}
