// Turns scaled fractions into whole riders who still match every count. Rounding each cell by
// itself leaves some stops over and some under, so a least-cost flow picks the cells to round the
// other way.
import graph { Network }
import ./reconcile { Remainder }
import ./route { Count }

// Costs are measured in hundredths of a rider.
const cost_of_a_rider = 100

// An edge of the flow. Each unit along it changes a cell by `change`, which is 1 or -1.
data Adjustment { cell: Size, change: Int, capacity: u32, cost: u32 }

// Returns the riders on each of the Remainder's journeys. If scaling settled, each is its fraction
// rounded up or down. If it didn't, cells move as much further as they have to.
pub fn round_to_counts(remainder: Remainder, fractions: [F64]) -> List<Count> {
  require fractions.size == remainder.journeys.size

  n = remainder.on.size
  var riders = fractions.map(exact => exact.round().to_int() else panic("scaling stays finite"))
  adjustments = possible_adjustments(fractions, riders, n)

  // Node `at` is a stop's boardings, and node `n + at` its exits. Flow from one to the other adds
  // riders to that journey, and flow back takes them off.
  var edges = List<(Int, Int)>()
  for adjustment in adjustments {
    journey = remainder.journeys[adjustment.cell]
    (row, column) = (journey.from, n + journey.to)
    edges.push(if adjustment.change > 0 { (row, column) } else { (column, row) })
  }

  var capacities = adjustments.map(adjustment => adjustment.capacity)
  var costs = adjustments.map(adjustment => adjustment.cost)
  (source, sink) = (2 * n, 2 * n + 1)
  for node, supply in supplies(remainder, riders) {
    edges.push(if supply > 0 { (source, node) } else { (node, sink) })
    capacities.push(u32(supply.abs()))
    costs.push(0)
  }

  network = Network.from_edges(2 * n + 2, edges) else panic("every edge joins two of the nodes")
  flow = network.min_cost_flow(source, sink, capacities, costs, Int.max_value())
  for edge, adjustment in adjustments {
    riders[adjustment.cell] += adjustment.change * Int(flow.edge_flows[edge])
  }

  riders.map(count => Count(count))
}

fn possible_adjustments(fractions: [F64], nearest: [Int], stop_count: Size) -> List<Adjustment> {
  // This is dearer than any path that only rounds cells the other way.
  last_resort = u32(2 * stop_count * cost_of_a_rider + 1)

  var adjustments = List<Adjustment>()
  for cell, exact in fractions {
    left_over = exact - F64(nearest[cell])
    var spare = nearest[cell]
    if left_over != 0.0 {
      // The cost is how much further from its fraction the cell ends up.
      further = (1.0 - 2.0 * left_over.abs()) * F64(cost_of_a_rider)
      cost = u32(further.round().to_int() else panic("it's from 0 to a whole rider"))
      change = if left_over > 0.0 { 1 } else { -1 }
      adjustments.push(Adjustment { cell, change, capacity: 1, cost })
      if change < 0 { spare -= 1 }
    }

    adjustments.push(Adjustment { cell, change: 1, capacity: u32.max_value(), cost: last_resort })
    if spare > 0 {
      adjustments.push(Adjustment { cell, change: -1, capacity: u32(spare), cost: last_resort })
    }
  }

  adjustments
}

// Returns the flow that has to leave each node: the riders that a row lacks, or that a column has
// too many of.
fn supplies(remainder: Remainder, riders: [Int]) -> List<Int> {
  n = remainder.on.size
  var supply = remainder.on.map(on => Int(on)) + remainder.off.map(off => -off)
  for cell, journey in remainder.journeys {
    supply[journey.from] -= riders[cell]
    supply[n + journey.to] += riders[cell]
  }

  supply
}
