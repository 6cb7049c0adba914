import graph { Network }
import random

fn journeys_of(ends: [(Size, Size)]) -> List<Journey> {
  ends.map(((from, to)) => Journey { from, to })
}

test "riders are moved to make room for those who have no other exit" {
  big = i128(1) << 90
  var placement =
    Placement.new(journeys_of([(0, 2), (1, 2), (1, 3)]), [big, big, 0, 0], [0, 0, big, big])
  expect not placement.fill().origins.has(true) and placement.riders == [big, 0, big]
}

test "riders who don't fit wait until there's room" {
  var placement = Placement.new(journeys_of([(0, 1), (0, 2), (1, 2)]), [1, 3, 0], [0, 5, 2])
  expect placement.fill() == Stops { origins: [false, true, false], exits: [false, false, true] }
  expect placement.waiting == [0, 1, 0] and placement.room == [0, 4, 0]
  placement.add_room(2)
  expect not placement.fill().origins.has(true) and placement.waiting == [0, 0, 0]
}

test "it places as many as the graph library's flow, and finds the same cut" (seed: u64, size: u8) {
  n = Int(size) % 14
  var rng = random.new(seed), journeys = List<Journey>()
  for from in 0..n {
    for to in from + 1..n {
      if rng.below(2) == 0 { journeys.push(Journey { from, to }) }
    }
  }

  (on, off) = (List.filled_by(n, _ => rng.below(9)), List.filled_by(n, _ => rng.below(9)))
  var edges: List<(Int, Int)> = journeys.map(journey => (journey.from, n + journey.to))
  var capacities = List.filled(edges.size, u32.max_value())
  for at in 0..n {
    edges.extend([(2 * n, at), (n + at, 2 * n + 1)])
    capacities.extend([u32(on[at]), u32(off[at])])
  }

  network = Network.from_edges(2 * n + 2, edges) else panic("every edge joins two of the nodes")
  flow = network.max_flow(2 * n, 2 * n + 1, capacities)

  var placement = Placement.new(journeys, on.map(each => i128(each)), off.map(each => i128(each)))
  crowded = placement.fill()
  expect crowded.origins + crowded.exits == flow.is_source_side[..2 * n]
  expect placement.riders.sum() == flow.total and placement.riders.all(riders => riders >= 0)
  for at in 0..n {
    left = placement.leaving[at].sum(cell => placement.riders[cell])
    arrived = placement.arriving[at].sum(cell => placement.riders[cell])
    expect 0 <= placement.waiting[at] == on[at] - left
    expect 0 <= placement.room[at] == off[at] - arrived
  }
}
