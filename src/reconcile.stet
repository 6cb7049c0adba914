// Decides exactly, in whole numbers, whether any table fits a route. Scaling can't tell: it just
// fails to settle.
import graph { Flow, Graph, Network }
import ./conflict { Conflict, Stranded }
import ./counting { counts_agree }
import ./route { Count, Journey, Route }

// What the surveys leave to be estimated: the other riders who got on and off at each stop, and the
// unlocked journeys that they can have made.
pub data Remainder { on: List<Count>, off: List<Count>, journeys: List<Journey> }

// Fails with the first Conflict that it finds. Otherwise, each journey in the result has riders in
// some table that fits. Scaling needs that, since it would only creep toward a cell that must be 0.
pub fn reconcile(observed: Route) -> Remainder {
  if count_conflict(observed) is some(found) { fail found }

  var remainder = subtract_surveys(observed)
  flow = place_riders(remainder)
  if flow.total < remainder.on.sum() { fail Conflict.stranded(find_stranded(remainder, flow)) }

  remainder.journeys = usable_journeys(remainder, flow)
  remainder
}

// Looks for what's wrong with the counts themselves, whatever the surveys say.
fn count_conflict(observed: Route) -> Conflict? {
  claim (result is none) == counts_agree(observed.stops)

  stops = observed.stops
  var on = 0, off = 0
  for at, stop in stops {
    invariant on == stops[..at].sum(each => each.on), off == stops[..at].sum(each => each.off)
    invariant every done in 0..at {
      stops[..done + 1].sum(each => each.off) <= stops[..done].sum(each => each.on)
    }

    if stop.off > on - off { return :off_before_on(at, on - off) }
    on += stop.on
    off += stop.off
  }

  if stops.last() is some(last) and last.on > 0 { return :on_at_last_stop(stops.size - 1) }
  if on != off { return :totals_differ(on, off) }
  none
}

fn subtract_surveys(observed: Route) -> Remainder {
  n = observed.stops.size
  var surveyed_on = List.filled(n, 0), surveyed_off = List.filled(n, 0)
  for journey, riders in observed.surveys {
    surveyed_on[journey.from] += riders
    surveyed_off[journey.to] += riders
  }

  var remainder = Remainder { on: [], off: [], journeys: [] }
  for at, stop in observed.stops {
    if surveyed_on[at] > stop.on { fail Conflict.surveys_exceed_on(at, surveyed_on[at]) }
    if surveyed_off[at] > stop.off { fail Conflict.surveys_exceed_off(at, surveyed_off[at]) }
    remainder.on.push(stop.on - surveyed_on[at])
    remainder.off.push(stop.off - surveyed_off[at])
    for to in at + 1..n {
      journey = Journey { from: at, to }
      if not observed.surveys.has(journey) { remainder.journeys.push(journey) }
    }
  }

  remainder
}

// Sends as many riders as possible from boardings to exits. Node `at` is a stop's boardings, and
// node `n + at` its exits. The first edges are the journeys, in order.
fn place_riders(remainder: Remainder) -> Flow {
  n = remainder.on.size
  (source, sink) = (2 * n, 2 * n + 1)
  var edges: List<(Int, Int)> = remainder.journeys.map(journey => (journey.from, n + journey.to))
  var capacities = List.filled(edges.size, u32.max_value())
  for at in 0..n {
    edges.extend([(source, at), (n + at, sink)])
    capacities.extend([u32(remainder.on[at]), u32(remainder.off[at])])
  }

  network = Network.from_edges(2 * n + 2, edges) else panic("every edge joins two of the nodes")
  network.max_flow(source, sink, capacities)
}

// The stops on the source's side of the minimum cut have more boardings than exits.
fn find_stranded(remainder: Remainder, flow: Flow) -> Stranded {
  n = remainder.on.size
  var stranded = Stranded { origins: [], riders: 0, exits: [], room: 0 }
  for at in 0..n {
    if flow.is_source_side[at] {
      stranded.origins.push(at)
      stranded.riders += remainder.on[at]
    }

    if flow.is_source_side[n + at] and remainder.off[at] > 0 {
      stranded.exits.push(at)
      stranded.room += remainder.off[at]
    }
  }

  stranded
}

// A journey can take a rider if the others can be moved around to make up for it. That's a cycle
// which goes forward along any journeys, and backward along those that have riders.
fn usable_journeys(remainder: Remainder, flow: Flow) -> List<Journey> {
  n = remainder.on.size
  var moves = List<(Int, Int)>()
  for edge, journey in remainder.journeys {
    moves.push((journey.from, n + journey.to))
    if flow.edge_flows[edge] > 0 { moves.push((n + journey.to, journey.from)) }
  }

  cycles = Graph.from_edges(2 * n, moves) else panic("every move joins two of the nodes")
  labels = cycles.strongly_connected_components().labels
  remainder.journeys.filter(journey => labels[journey.from] == labels[n + journey.to])
}
