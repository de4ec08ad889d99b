// A route is one way for a pair of limbs to have played the loop up to some step. This has what all
// the searches do with routes: continue them by a step, close them over the seam, and trace them.
import ./amber
import ./body { Limb, Pair, Side }
import ./costs
import ./pattern { Hit, Step }
import ./price { Price, highest_price }
import ./song { Song }
import ./span { Span, Spans }
import ./sticking { Stroke }

// It's the route at `parent` in the step before, followed by the way at `way` of playing this step.
pub data Route {
  spans: Spans = [none, none],
  price: Price = Price {},
  parent: Int = 0,
  way: Int = 0,
}

// One way to play a step. Its price is the part that doesn't depend on where the limbs come from.
pub data Way { strokes: List<Stroke>, price: Price }

data Layer { ways: List<Way>, routes: List<Route> }

// The routes that a search has kept, at each step that it's been through.
pub type Trail { layers: List<Layer> }

pub fn Trail.new() -> Trail { Trail { layers: [Layer { ways: [], routes: [Route {}] }] } }

// The routes that get as far as the latest step.
pub fn Trail.ends(self) -> [Route] { @layers[@layers.size - 1].routes }

pub fn Trail.add(edit self, take ways: List<Way>, take routes: List<Route>) {
  @layers.push(Layer { ways, routes })
}

pub fn Trail.strokes_to(self, end: Route) -> List<Stroke> {
  var strokes = List<Stroke>(), route = end
  for index in reverse 1..@layers.size {
    strokes.extend(@layers[index].ways[route.way].strokes)
    route = @layers[index - 1].routes[route.parent]
  }

  strokes
}

// Continues each route in each way that it can. Routes that end in the same position can go on in
// the same ways, so only the cheapest is kept. `extend` adds a stroke or refuses it, as
// `span.extend` does, and gaps of `horizon` steps or more count as alike.
pub fn Trail.follow(
  self,
  song: Song,
  ways: [Way],
  step: Step,
  extend: fn(edit Spans, Song, Stroke) -> Bool,
  horizon: Int = pattern.max_steps,
  may_cross_arms: Bool = true,
) -> List<Route> {
  routes = @ends()
  var moves = Map<Part, List<Move?>>()
  for part in Set.of(ways.flat_map(way => [way.part(:left), way.part(:right)])) {
    moves[part] = moves_for(song, routes, part, step, extend, horizon)
  }

  var cheapest = Map<Int, Route>()
  for index, way in ways {
    lefts = moves[way.part(:left)]
    rights = moves[way.part(:right)]
    for parent, route in routes {
      left = lefts[parent] else continue
      right = rights[parent] else continue
      key = span.joined(left.position, right.position)
      var price = route.price.plus(way.price)
      price.cost += left.cost + right.cost
      to_beat = cheapest.get(key)?.price else highest_price
      if price >= to_beat { continue }

      var next = Route { spans: [left.span, right.span], price, parent, way: index }
      if way.strokes.any(stroke => next.is_crossing(song, stroke.limb, stroke.hit)) {
        if not may_cross_arms { continue }
        next.price.cost += costs.crossing_cost
      }

      if next.price < to_beat { cheapest[key] = next }
    }
  }

  cheapest.values()
}

// What one side does on a step. It may rest.
data Part { side: Side, stroke: Stroke? }

fn Way.part(self, side: Side) -> Part {
  Part { side, stroke: @strokes.first_where(stroke => stroke.limb.side == side) }
}

// Where a part leaves its limb, and what it costs to get there.
data Move { span: Span?, position: span.LimbPosition, cost: Int }

// The part's move after each route. Many routes leave its limb in the same position, and they
// share the work.
fn moves_for(
  song: Song,
  routes: [Route],
  part: Part,
  step: Step,
  extend: fn(edit Spans, Song, Stroke) -> Bool,
  horizon: Int,
) -> List<Move?> {
  var known = Map<Int, Move?>(), moves = List<Move?>()
  for route in routes {
    key = span.position_of(route.spans[Int(part.side)], step, pattern.max_steps)
    if not known.has(key) {
      known[key] = route.move_for(song, part, step, extend, horizon)
    }

    moves.push(known[key])
  }

  moves
}

// Returns none if `extend` refuses the part's stroke.
fn Route.move_for(
  self,
  song: Song,
  part: Part,
  step: Step,
  extend: fn(edit Spans, Song, Stroke) -> Bool,
  horizon: Int,
) -> Move? {
  var spans = @spans, cost = 0
  if part.stroke is some(stroke) {
    if not extend(edit spans, song, stroke) { return none }
    if @spans[Int(part.side)] is some(before) {
      cost = costs.of_travel(song, stroke.limb, before.latest, stroke.hit)
    }
  }

  after = spans[Int(part.side)]
  Move { span: after, position: span.position_of(after, step + 1, horizon), cost }
}

fn Route.is_crossing(self, song: Song, limb: Limb, hit: Hit) -> Bool {
  other = @spans[Int(limb.partner().side)] else return false
  amber.is_crossing(song, limb, hit, other.latest)
}

// The cost of getting from the end of a finished route back to its start.
pub fn Route.cost_of_seam(self, song: Song, pair: Pair, strokes: [Stroke]) -> Int {
  var cost = 0
  for side in Side.all {
    limb = body.limb_on(pair, side)
    span = @spans[Int(side)] else continue
    cost += costs.of_travel(song, limb, span.latest, span.first)
  }

  cost + @crossings_after_seam(song, strokes) * costs.crossing_cost
}

// Until the other limb comes in, it's still where it ended the loop.
fn Route.crossings_after_seam(self, song: Song, strokes: [Stroke]) -> Int {
  strokes.count(stroke => {
    other = @spans[Int(stroke.limb.partner().side)] else return false
    stroke.hit.step < other.first.step and @is_crossing(song, stroke.limb, stroke.hit)
  })
}

// Whether the way back to the start has nothing rushed and no crossed arms.
pub fn Route.closes_at_ease(self, song: Song, pair: Pair, strokes: [Stroke]) -> Bool {
  @crossings_after_seam(song, strokes) == 0 and Side.all.all(side => {
    @spans[Int(side)]?.closes_at_ease(song, body.limb_on(pair, side)) else true
  })
}

pub fn Route.position(self, step: Step, horizon: Int) -> Int {
  span.position(@spans, step + 1, horizon)
}
