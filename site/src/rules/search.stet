// Works out the sticking. It goes through the loop a step at a time, and keeps the cheapest route
// to each position that a pair of limbs can be in. The search only proposes, and `Sticking.offer`
// decides, so a mistake here can't break a rule.
import ./body { Limb, Pair }
import ./chords
import ./effort
import ./kit { Piece }
import ./pattern { Hit, Step }
import ./song { Song }
import ./sticking { Sticking, Stroke }

// When hits have to be left out, there are too many routes to follow them all.
const most_routes = 200

pub fn work_out(song: Song) -> Sticking {
  claim identical(result.song, song)

  // A hit is silent only if no limb could fit it in among its other hits.
  claim every hit, _ in song.pattern.hits { result.is_settled(hit) }

  var sticking = Sticking(song)
  for stroke in propose(song, :hands) + propose(song, :feet) {
    sticking.offer(stroke.hit, stroke.limb)
  }

  sticking.fill_gaps()
  sticking
}

fn propose(song: Song, pair: Pair) -> List<Stroke> {
  if cheapest_route(song, pair, may_skip: false) is some(strokes) { return strokes }
  cheapest_route(song, pair, may_skip: true) else panic("a route can always rest")
}

// A limb's first and latest hits. The first matters since the loop has to lead back to it.
data Span { first: Hit, latest: Hit }

// `spans` has the left limb's and then the right's. A route is the one at `parent` in the step
// before, followed by the way at `way` of playing this step.
data Route { spans: [Span?; 2] = [none, none], cost: Int = 0, parent: Int = 0, way: Int = 0 }

data Layer { ways: List<List<Stroke>>, routes: List<Route> }

fn cheapest_route(song: Song, pair: Pair, may_skip: Bool) -> List<Stroke>? {
  horizon = longest_trip(song, pair)
  var layers: List<Layer> = [Layer { ways: [[]], routes: [Route {}] }]
  for step in 0..song.pattern.length() {
    hits = chords.attempted_at(song, pair, step)
    if hits.is_empty() { continue }
    ways = chords.ways_to_play(song, pair, hits).filter(way => may_skip or way.size == hits.size)
    var routes =
      cheapest_of_each(follow(song, layers[layers.size - 1].routes, ways, hits), step, horizon)
    if may_skip { keep_promising(edit routes) }
    layers.push(Layer { ways, routes })
  }

  ends = layers[layers.size - 1].routes
  trace_back(layers, try ends.min_by(route => route.cost + route.cost_of_seam(song, pair)))
}

// Continues each route in each way that it has time for.
fn follow(song: Song, routes: [Route], ways: [List<Stroke>], hits: [Hit]) -> List<Route> {
  var longer = List<Route>()
  for way, strokes in ways {
    skipped = hits.filter(hit => strokes.all(stroke => stroke.hit != hit))
    silence = skipped.sum(hit => effort.cost_of_silence(song, hit))
    for parent, route in routes {
      var next = Route { spans: route.spans, cost: route.cost + silence, parent, way }
      if next.play(song, strokes) { longer.push(next) }
    }
  }

  longer
}

// Adds one step's strokes. Returns false if a limb can't get there, or on to its first hit again.
fn Route.play(edit self, song: Song, strokes: [Stroke]) -> Bool {
  for stroke in strokes {
    Stroke { hit, limb } = stroke
    var first = hit
    if @spans[Int(limb.side)] is some(span) {
      if not song.has_time(limb, span.latest, hit) { return false }
      if not song.has_time(limb, hit, span.first) { return false }
      first = span.first
      @cost += effort.cost_of_travel(song, limb, span.latest, hit)
    }

    @cost += effort.cost_of_stroke(song, limb, hit)
    @spans[Int(limb.side)] = Span { first, latest: hit }
  }

  if strokes.any(stroke => @is_crossing(song, stroke.limb, stroke.hit)) {
    @cost += effort.crossing_cost
  }

  true
}

fn Route.is_crossing(self, song: Song, limb: Limb, hit: Hit) -> Bool {
  other = @spans[Int(limb.partner().side)] else return false
  effort.is_crossing(song, limb, hit, other.latest)
}

// The cost of getting from the end of a finished route back to its start.
fn Route.cost_of_seam(self, song: Song, pair: Pair) -> Int {
  var cost = 0
  for side in body.Side.all {
    limb = body.limb_on(pair, side)
    span = @spans[Int(side)] else continue
    cost += effort.cost_of_travel(song, limb, span.latest, span.first)
    other = @spans[Int(limb.partner().side)] else continue
    if span.first.step < other.first.step and @is_crossing(song, limb, span.first) {
      cost += effort.crossing_cost
    }
  }

  cost
}

// A number of steps that's enough for any trip between the pieces that the pair plays.
fn longest_trip(song: Song, pair: Pair) -> Int {
  used = Piece.all.filter(
    piece => piece.pair() == pair and song.pattern.hits.any((hit, _) => hit.piece == piece)
  )
  var longest_ms = 0
  for side in body.Side.all {
    for from in used {
      for to in used {
        longest_ms = max(longest_ms, song.travel_ms(body.limb_on(pair, side), from, to))
      }
    }
  }

  (longest_ms * song.steps_per_minute()).ceil_div(60_000)
}

// Routes that are in the same position can go on in the same ways, so only the cheapest is needed.
fn cheapest_of_each(take routes: List<Route>, step: Step, horizon: Int) -> List<Route> {
  var cheapest = Map<Int, Route>()
  for route in take routes {
    key = position(route.spans[0], step, horizon) * 100_000
      + position(route.spans[1], step, horizon)
    if cheapest.get(key) is some(rival) and rival.cost <= route.cost { continue }
    cheapest[key] = route
  }

  cheapest.values()
}

// Sums up a limb's span in a number below 100,000. Gaps of `horizon` steps or more are all alike.
fn position(span: Span?, step: Step, horizon: Int) -> Int {
  Span { first, latest } = span else return 0
  start = min(first.step + 1, horizon) * kit.piece_count + Int(first.piece)
  end = min(step + 1 - latest.step, horizon) * kit.piece_count + Int(latest.piece)
  start * 300 + end
}

// A route that's already three hits behind the best isn't likely to catch up.
fn keep_promising(edit routes: List<Route>) {
  routes.sort_by(route => route.cost)
  routes.truncate(most_routes)
  fewest_silent = routes[0].cost / effort.silence_cost
  routes.retain(route => route.cost / effort.silence_cost < fewest_silent + 3)
}

fn trace_back(layers: [Layer], end: Route) -> List<Stroke> {
  var strokes = List<Stroke>(), route = end
  for index in reverse 1..layers.size {
    strokes.extend(layers[index].ways[route.way])
    route = layers[index - 1].routes[route.parent]
  }

  strokes
}
