// Decides exactly, in whole numbers, whether any table fits a route. Scaling can't tell: it just
// fails to settle.
import graph { Flow, Graph, Network }
import ./conflict { Conflict, Stranded }
import ./counting { counts_agree }
import ./evidence { describes, is_true, locked, locked_from, locked_to, other_off, other_on }
import ./route { Count, Journey, Route }

// What the surveys leave to be estimated: the other riders who got on and off at each stop, and the
// unlocked journeys that they can have made.
pub data Remainder { on: List<Count>, off: List<Count>, journeys: List<Journey> }

// Fails with the first Conflict that it finds. Otherwise, each journey in the result has riders in
// some table that fits. Scaling needs that, since it would only creep toward a cell that must be 0.
pub fn reconcile(route: Route) -> Remainder {
  // **What's reported is true,** so no table fits.
  claim if fails report { is_true(report, route) }

  if count_conflict(route) is some(found) { fail found }

  var remainder = subtract_surveys(route)
  flow = place_riders(remainder)
  if flow.total < remainder.on.sum() {
    // The stops on the source's side of the minimum cut have more boardings than exits. The flow
    // isn't proved, so that's checked.
    stranded = strand(route, remainder, flow.is_source_side)
    if stranded.riders <= stranded.room {
      panic("a minimum cut's origins had room for their riders")
    }

    fail Conflict.stranded(stranded)
  }

  remainder.journeys = usable_journeys(remainder, flow)
  remainder
}

// Looks for what's wrong with the counts themselves, whatever the surveys say.
fn count_conflict(route: Route) -> Conflict? {
  claim (result is none) == counts_agree(route.stops)
  claim if result is some(report) { is_true(report, route) }

  stops = route.stops
  var on = 0, off = 0
  for at, stop in stops {
    invariant on == stops[..at].sum(each => each.on), off == stops[..at].sum(each => each.off)
    invariant every done in 0..at {
      stops[..done + 1].sum(each => each.off) <= stops[..done].sum(each => each.on)
    }

    if stop.off > on - off { return :off_before_on(at, on - off) }
    on += stop.on
    off += stop.off
  }

  if stops.last() is some(last) and last.on > 0 { return :on_at_last_stop(stops.size - 1) }
  if on != off { return :totals_differ(on, off) }
  none
}

spec fn leaves_out_surveys(remainder: Remainder, route: Route, end: Int) -> Bool {
  remainder.on.size == end and remainder.off.size == end and every at in 0..end {
    remainder.on[at] == other_on(route, at) and remainder.off[at] == other_off(route, at)
  }
}

// Returns the surveyed riders who got on at a stop, and those who got off there.
pub fn surveyed_at(route: Route, at: Size) -> (Int, Int) {
  require at < route.stops.size

  claim result.0 == locked_from(route, at), result.1 == locked_to(route, at)

  var on = 0, off = 0
  for other in 0..route.stops.size {
    invariant on == range_list(0, other).sum(to => locked(route, at, to))
    invariant off == range_list(0, other).sum(from => locked(route, from, at))

    if other > at {
      on += route.surveys.get(Journey { from: at, to: other }) else 0
    }

    if other < at {
      off += route.surveys.get(Journey { from: other, to: at }) else 0
    }
  }

  (on, off)
}

fn subtract_surveys(route: Route) -> Remainder {
  claim if fails report { is_true(report, route) }
  claim if succeeds { leaves_out_surveys(result, route, route.stops.size) }

  n = route.stops.size
  var remainder = Remainder { on: [], off: [], journeys: [] }
  for at, stop in route.stops {
    (surveyed_on, surveyed_off) = surveyed_at(route, at)
    if surveyed_on > stop.on { fail Conflict.surveys_exceed_on(at, surveyed_on) }
    if surveyed_off > stop.off { fail Conflict.surveys_exceed_off(at, surveyed_off) }
    remainder.on.push(stop.on - surveyed_on)
    remainder.off.push(stop.off - surveyed_off)
    for to in at + 1..n {
      journey = Journey { from: at, to }
      if not route.surveys.has(journey) { remainder.journeys.push(journey) }
    }
  }

  remainder
}

// Sends as many riders as possible from boardings to exits. Node `at` is a stop's boardings, and
// node `n + at` its exits. The first edges are the journeys, in order.
fn place_riders(remainder: Remainder) -> Flow {
  n = remainder.on.size
  (source, sink) = (2 * n, 2 * n + 1)
  var edges: List<(Int, Int)> = remainder.journeys.map(journey => (journey.from, n + journey.to))
  var capacities = List.filled(edges.size, u32.max_value())
  for at in 0..n {
    edges.extend([(source, at), (n + at, sink)])
    capacities.extend([u32(remainder.on[at]), u32(remainder.off[at])])
  }

  network = Network.from_edges(2 * n + 2, edges) else panic("every edge joins two of the nodes")
  network.max_flow(source, sink, capacities)
}

// Counts the riders at the chosen origins, and the room at every exit that they can reach.
fn strand(route: Route, remainder: Remainder, is_origin: [Bool]) -> Stranded {
  proved require leaves_out_surveys(remainder, route, route.stops.size)

  claim describes(result, route)

  positions = List.filled_by(route.stops.size, at => Size(at))
  origins = positions.filter(at => is_origin[at])
  exits = positions.filter(to => {
    remainder.off[to] > 0
      and origins.any(from => from < to and not route.surveys.has(Journey { from, to }))
  })

  Stranded {
    riders: origins.sum(at => remainder.on[at]),
    room: exits.sum(at => remainder.off[at]),
    origins,
    exits,
  }
}

// A journey can take a rider if the others can be moved around to make up for it. That's a cycle
// which goes forward along any journeys, and backward along those that have riders.
fn usable_journeys(remainder: Remainder, flow: Flow) -> List<Journey> {
  n = remainder.on.size
  var moves = List<(Int, Int)>()
  for edge, journey in remainder.journeys {
    moves.push((journey.from, n + journey.to))
    if flow.edge_flows[edge] > 0 { moves.push((n + journey.to, journey.from)) }
  }

  cycles = Graph.from_edges(2 * n, moves) else panic("every move joins two of the nodes")
  labels = cycles.strongly_connected_components().labels
  remainder.journeys.filter(journey => labels[journey.from] == labels[n + journey.to])
}
