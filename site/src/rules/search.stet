// Works out the sticking. It goes through the loop a step at a time, and keeps the cheapest route
// to each position that a pair of limbs can be in. The search only proposes, and `Sticking.offer`
// decides, so a mistake here can't break a rule.
import ./body { Limb, Pair, Side }
import ./chords
import ./drummer { Drummer }
import ./effort
import ./price { Loss, Price, highest_price }
import ./pattern { Hit, Step }
import ./roll
import ./song { Song, straight }
import ./span { Span, Spans }
import ./sticking { Sticking, Stroke }

// When hits have to be left out, there are too many routes to follow them all.
const most_routes = 200

pub fn work_out(song: Song) -> Sticking {
  claim identical(result.song, song)

  // A hit is silent only if no limb could fit it in among its other hits.
  claim every hit, _ in song.pattern.hits { result.is_settled(hit) }

  work_out_within(song, Int.max_value()) else panic("no search takes that many tries")
}

// The same, but it gives up once it's tried to continue this many routes, apart from `easy_plan`'s.
pub fn work_out_within(song: Song, most_tries: Int) -> Sticking? {
  claim if result is some(found) {
    identical(found.song, song) and every hit, _ in song.pattern.hits { found.is_settled(hit) }
  }

  var tries_left = most_tries
  strokes = (
    propose(song, :hands, edit tries_left) + propose(song, :feet, edit tries_left)
  ) catch OutOfTries(_) {
    return none
  }

  var sticking = Sticking(song)
  for stroke in strokes { sticking.offer(stroke.hit, stroke.limb) }
  sticking.fill_gaps()
  sticking
}

type OutOfTries {}

fn propose(take song: Song, pair: Pair, edit tries_left: Int) -> List<Stroke> {
  // The grip has no say in anything else, unless the hands do cross.
  if pair == :feet or not effort.can_cross(song) { song.drummer.grip = :open_handed }

  // Nor has a swing that moves none of the pair's hits, though it would change which routes merge.
  if song.pattern.hits.all((hit, _) => hit.piece.pair() != pair or song.lateness(hit.step) == 0) {
    song.swing = straight
  }

  plan = usual_plan(song, pair, edit tries_left)
  if pair == :hands and plan.price.loss.hits == 0 and not plan.stretches(song).is_empty() {
    return (easy_plan(song) else plan).strokes
  }

  plan.strokes
}

// This weighs a stretch against other work, so it may take one that isn't needed.
fn usual_plan(song: Song, pair: Pair, edit tries_left: Int) -> Plan {
  if pair == :hands and cheapest_roll(song, edit tries_left) is some(plan) { return plan }
  plan = best_plan(song, pair, edit tries_left, _ => true)
  if song.drummer.grip == :open_handed { return plan }
  spare_stretches(song, plan, edit tries_left)
}

// The cheapest way for the hands to play all their hits with nothing amber, if there is one. Most
// routes end early, so this is short. Its tries aren't counted, since they could make an ordinary
// beat dense, and then a change would be heard later.
fn easy_plan(song: Song) -> Plan? {
  var uncounted = Int.max_value()
  cheapest_route(
    song,
    :hands,
    edit uncounted,
    it => not effort.is_stretch(song, it.limb, it.hit),
    :ease,
  )
}

// The strokes of a finished route, and its price, seam and all.
data Plan { strokes: List<Stroke>, price: Price }

fn Plan.stretches(self, song: Song) -> List<Stroke> {
  @strokes.filter(stroke => effort.is_stretch(song, stroke.limb, stroke.hit))
}

// A crossed grip counts an easy double in a roll as strain, and would stretch to avoid one. So if
// it stretches for a piece where open hands don't, it plays as they do round that piece's hits.
fn spare_stretches(song: Song, crossed: Plan, edit tries_left: Int) -> Plan {
  if crossed.stretches(song).is_empty() { return crossed }
  uncrossed = Song { ..song, drummer: Drummer { ..song.drummer, grip: :open_handed } }
  open = best_plan(uncrossed, :hands, edit tries_left, _ => true)
  added = crossed.stretches(song).filter(stroke => not open.strokes.has(stroke))
  if added.is_empty() { return crossed }

  far_hits = song.pattern.hits.keys().filter(hit => added.any(it => it.hit.piece == hit.piece))
  mixed = best_plan(song, :hands, edit tries_left, stroke => {
    is_near = far_hits.any(hit => song.is_within_a_beat(hit.step, stroke.hit.step))
    open.strokes.has(stroke) or not (is_near or effort.is_stretch(song, stroke.limb, stroke.hit))
  })

  // When hits are left out, any of the searches may have missed a way to play more.
  [crossed, mixed, open].min_by(plan => (plan.price.loss, plan.stretches(song).size))
    else panic("there are three")
}

fn cheapest_roll(song: Song, edit tries_left: Int) -> Plan? {
  roll.stickings(song)
    .filter_map(
      strokes => cheapest_route(song, :hands, edit tries_left, it => strokes.has(it), :every_hit)
    )
    .min_by(plan => plan.price.cost)
}

fn best_plan(song: Song, pair: Pair, edit tries_left: Int, allows: fn(Stroke) -> Bool) -> Plan {
  cheapest_route(song, pair, edit tries_left, allows, :every_hit)
    else cheapest_route(song, pair, edit tries_left, allows, :most_hits)
    else panic("a route can always rest")
}

// A route is the one at `parent` in the step before, followed by the way at `way` of playing this
// step.
data Route { spans: Spans = [none, none], price: Price = Price {}, parent: Int = 0, way: Int = 0 }

// One way to play a step. Its price is the part that doesn't depend on where the limbs come from.
data Way { strokes: List<Stroke>, price: Price }

data Layer { ways: List<Way>, routes: List<Route> }

// What a route has to do. With `ease` it plays every hit, with nothing rushed and no crossed arms.
type Goal = most_hits | every_hit | ease

fn cheapest_route(
  song: Song,
  pair: Pair,
  edit tries_left: Int,
  allows: fn(Stroke) -> Bool,
  goal: Goal,
) -> Plan? {
  may_skip = goal == :most_hits
  longest_ns = span.longest_trip_ns(song, pair)
  var layers: List<Layer> = [Layer { ways: [], routes: [Route {}] }]
  for step in 0..song.pattern.length() {
    attempted = chords.attempted_at(song, pair, step)
    if attempted.is_empty() { continue }

    // When time is short, a hit that was set aside may be the best one to play.
    hits = if may_skip {
      song.pattern.hits_at(step).filter(hit => hit.piece.pair() == pair)
    } else {
      copy attempted
    }

    ways = chords.ways_to_play(song, pair, hits)
      .filter(strokes => (may_skip or strokes.size == hits.size) and strokes.all(allows))
      .map(strokes => weigh(song, strokes, hits, attempted))
    before = layers[layers.size - 1].routes
    tries_left -= before.size * ways.size
    if tries_left < 0 { fail OutOfTries {} }
    routes = if may_skip {
      // Here all gaps that leave time for any trip count as alike.
      most_promising(follow(song, before, ways, step, span.steps_for(song, longest_ns), goal))
    } else {
      all_that_may_win(
        song,
        follow(song, before, ways, step, pattern.max_steps, goal),
        step,
        longest_ns,
        goal,
      )
    }

    layers.push(Layer { ways, routes })
  }

  var best: Plan? = none, least = highest_price
  for route in layers[layers.size - 1].routes {
    if route.price >= least { continue }
    strokes = trace_back(layers, route)
    if goal == :ease and not route.closes_at_ease(song, pair, strokes) { continue }
    price = route.price.plus(Price { cost: route.cost_of_seam(song, pair, strokes) })
    if price < least { (best, least) = (Plan { strokes, price }, price) }
  }

  best
}

fn weigh(song: Song, strokes: [Stroke], hits: [Hit], attempted: [Hit]) -> Way {
  skipped = hits.filter(hit => strokes.all(stroke => stroke.hit != hit))
  cost = skipped.sum(hit => effort.cost_of_silence(song, hit))
    + strokes.sum(stroke => effort.cost_of_stroke(song, stroke.limb, stroke.hit))
  Way { strokes, price: Price { loss: Loss.of(skipped, song.pattern.meter, attempted), cost } }
}

// Continues each route in each way that it has time for. Routes that end in the same position can
// go on in the same ways, so only the cheapest is kept.
fn follow(
  song: Song,
  routes: [Route],
  ways: [Way],
  step: Step,
  horizon: Int,
  goal: Goal,
) -> List<Route> {
  var moves = Map<Part, List<Move?>>()
  for part in Set.of(ways.flat_map(way => [way.part(:left), way.part(:right)])) {
    moves[part] = moves_for(song, routes, part, step, horizon, goal)
  }

  var cheapest = Map<Int, Route>()
  for index, way in ways {
    lefts = moves[way.part(:left)]
    rights = moves[way.part(:right)]
    for parent, route in routes {
      left = lefts[parent] else continue
      right = rights[parent] else continue
      key = span.joined(left.position, right.position)
      var price = route.price.plus(way.price)
      price.cost += left.cost + right.cost
      to_beat = cheapest.get(key)?.price else highest_price
      if price >= to_beat { continue }

      var next = Route { spans: [left.span, right.span], price, parent, way: index }
      if way.strokes.any(stroke => next.is_crossing(song, stroke.limb, stroke.hit)) {
        if goal == :ease { continue }
        next.price.cost += effort.crossing_cost
      }

      if next.price < to_beat { cheapest[key] = next }
    }
  }

  cheapest.values()
}

// What one side does on a step. It may rest.
data Part { side: Side, stroke: Stroke? }

fn Way.part(self, side: Side) -> Part {
  Part { side, stroke: @strokes.first_where(stroke => stroke.limb.side == side) }
}

// Where a part leaves its limb, and what it costs to get there.
data Move { span: Span?, position: Int, cost: Int }

// The part's move after each route. Many routes leave its limb in the same position, and they
// share the work.
fn moves_for(
  song: Song,
  routes: [Route],
  part: Part,
  step: Step,
  horizon: Int,
  goal: Goal,
) -> List<Move?> {
  var known = Map<Int, Move?>(), moves = List<Move?>()
  for route in routes {
    key = span.position_of(route.spans[Int(part.side)], step, pattern.max_steps)
    if not known.has(key) { known[key] = route.move_for(song, part, step, horizon, goal) }
    moves.push(known[key])
  }

  moves
}

// Returns none if the limb can't get there, or on to its first hit again.
fn Route.move_for(self, song: Song, part: Part, step: Step, horizon: Int, goal: Goal) -> Move? {
  var spans = @spans, cost = 0
  if part.stroke is some(stroke) {
    fits = if goal == :ease {
      span.extend_at_ease(edit spans, song, stroke)
    } else {
      span.extend(edit spans, song, stroke)
    }

    if not fits { return none }
    if @spans[Int(part.side)] is some(before) {
      cost = effort.cost_of_travel(song, stroke.limb, before.latest, stroke.hit)
    }
  }

  after = spans[Int(part.side)]
  Move { span: after, position: span.position_of(after, step + 1, horizon), cost }
}

fn Route.is_crossing(self, song: Song, limb: Limb, hit: Hit) -> Bool {
  other = @spans[Int(limb.partner().side)] else return false
  effort.is_crossing(song, limb, hit, other.latest)
}

// The cost of getting from the end of a finished route back to its start.
fn Route.cost_of_seam(self, song: Song, pair: Pair, strokes: [Stroke]) -> Int {
  var cost = 0
  for side in Side.all {
    limb = body.limb_on(pair, side)
    span = @spans[Int(side)] else continue
    cost += effort.cost_of_travel(song, limb, span.latest, span.first)
  }

  cost + @crossings_after_seam(song, strokes) * effort.crossing_cost
}

// Until the other limb comes in, it's still where it ended the loop.
fn Route.crossings_after_seam(self, song: Song, strokes: [Stroke]) -> Int {
  strokes.count(stroke => {
    other = @spans[Int(stroke.limb.partner().side)] else return false
    stroke.hit.step < other.first.step and @is_crossing(song, stroke.limb, stroke.hit)
  })
}

fn Route.closes_at_ease(self, song: Song, pair: Pair, strokes: [Stroke]) -> Bool {
  @crossings_after_seam(song, strokes) == 0 and Side.all.all(side => {
    @spans[Int(side)]?.closes_at_ease(song, body.limb_on(pair, side)) else true
  })
}

fn Route.position(self, step: Step, horizon: Int) -> Int {
  span.position(@spans, step + 1, horizon)
}

// Routes that differ only in long gaps have the same costs ahead of them, except for hurrying.
// So one can go if another is cheaper even after the most hurry that those gaps could cause. If the
// goal is ease, a gap is long only if no trip could be rushed in it.
fn all_that_may_win(
  song: Song,
  take routes: List<Route>,
  step: Step,
  longest_ns: Int,
  goal: Goal,
) -> List<Route> {
  enough_ns = if goal == :ease { effort.unrushed_ns(longest_ns) } else { longest_ns }
  horizon = effort.steps_to_relax(song, enough_ns)
  var to_beat = Map<Int, Int>()
  for route in routes {
    var at_worst = route.price.cost
    for held in route.spans {
      span = held else continue
      for gap in [span.first.step + 1, step + 1 - span.latest.step] {
        if gap < horizon { continue }
        percent = effort.percent_at_most(song, longest_ns, song.least_slices(gap))
        at_worst += effort.cost_of_hurry(song, percent)
      }
    }

    edit least = to_beat.get_or_insert(route.position(step, horizon), at_worst)
    least = min(least, at_worst)
  }

  routes.retain(route => route.price.cost <= to_beat[route.position(step, horizon)])
  routes
}

// A route that's already four hits behind the best isn't likely to catch up.
fn most_promising(take routes: List<Route>) -> List<Route> {
  routes.sort_by(route => route.price)
  routes.truncate(most_routes)
  fewest_silent = routes[0].price.loss.hits
  routes.retain(route => route.price.loss.hits < fewest_silent + 4)
  routes
}

fn trace_back(layers: [Layer], end: Route) -> List<Stroke> {
  var strokes = List<Stroke>(), route = end
  for index in reverse 1..layers.size {
    strokes.extend(layers[index].ways[route.way].strokes)
    route = layers[index - 1].routes[route.parent]
  }

  strokes
}
