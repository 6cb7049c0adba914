import random
import ./fixtures { invented_route, route_of }
import ./scaling

test "each cell is its fraction rounded up or down" (
  seed: u64,
  size: u8,
  busiest: u16,
  locked: u8,
) {
  remainder = reconcile.reconcile(invented_route(seed, size % 20, busiest, locked % 60))
  scaled = scaling.scale(remainder)
  riders = round_to_counts(remainder, scaled.riders)
  expect scaled.has_settled
  for cell, exact in scaled.riders { expect exact.floor() <= F64(riders[cell]) <= exact.ceil() }
}

test "the cells that are rounded the other way are those nearest a half" {
  // Rounding to the nearest would give B all three riders, and A none.
  remainder = reconcile.reconcile(route_of([(1, 0), (2, 0), (0, 1), (0, 1), (0, 1)]))
  expect round_to_counts(remainder, [0.25, 0.45, 0.3, 0.75, 0.55, 0.7]) == [0, 1, 0, 1, 0, 1]
}

test "fractions that are far from the counts are still made to match" {
  remainder = reconcile.reconcile(route_of([(901, 0), (900, 900), (0, 901)]))
  fractions = each([900.0, 450.5, 450.5], [0.0, 0.0, 0.0], [2000.3, 7.7, 1500.0])
  expect round_to_counts(remainder, fractions) == [900, 1, 900]
}

// Journeys of a few riders beside others of millions are what keep scaling from settling.
test "riders of very different sizes always match their counts" (seed: u64, size: u8, locked: u8) {
  n = 2 + Int(size) % 12
  var rng = random.new(seed), counts: List<(Count, Count)> = List.filled(n, (Count(0), Count(0)))
  var surveys = List<(Size, Size, Count)>()
  for from in 0..n {
    for to in from + 1..n {
      room = route.max_count - max(counts[from].0, counts[to].1)
      riders = min([0, 0, 0, 1, 2, 1000, room / 2, room][rng.below(8)], room)
      counts[from].0 += riders
      counts[to].1 += riders
      if rng.below(100) < locked % 60 { surveys.push((from, to, riders)) }
    }
  }

  remainder = reconcile.reconcile(route_of(counts, surveys))
  riders = round_to_counts(remainder, scaling.scale(remainder, max_work: 0).riders)
  var on = List.filled(n, 0), off = List.filled(n, 0)
  for cell, journey in remainder.journeys {
    on[journey.from] += riders[cell]
    off[journey.to] += riders[cell]
  }

  expect on == remainder.on.map(count => Int(count))
    and off == remainder.off.map(count => Int(count))
}
