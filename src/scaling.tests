import ./fixtures { invented_route, route_of }
import ./route { Journey, Route }

// With no locks, scaling is known to reach the same answer as this model, in which everyone aboard
// is equally likely to get off at each stop.
fn by_equal_chances(typed: Route, journey: Journey) -> F64 {
  var still_aboard = F64(typed.stops[journey.from].on), got_off = 0.0
  for at in journey.from + 1..=journey.to {
    arriving = typed.stops[..at].sum(stop => stop.on - stop.off)
    if arriving == 0 { return 0.0 }
    got_off = still_aboard * F64(typed.stops[at].off) / F64(arriving)
    still_aboard -= got_off
  }

  got_off
}

test "with no locks, everyone aboard is equally likely to get off" (
  seed: u64,
  size: u8,
  busiest: u16,
) {
  typed = invented_route(seed, size % 16, busiest, 0)
  remainder = reconcile.reconcile(typed)
  scaled = scale(remainder)
  expect scaled.has_settled
  for cell, journey in remainder.journeys {
    expect (scaled.riders[cell] - by_equal_chances(typed, journey)).abs() < 0.01
  }
}

test "the riders that a lock leaves are shared in proportion" {
  // With 10 from A locked to C, A and B have 20 and 60 left for D and E, which take 1 to 3.
  typed = route_of([(30, 0), (60, 0), (0, 10), (0, 20), (0, 60)], [(0, 2, 10)])
  expect scale(reconcile.reconcile(typed)).riders.map(riders => riders.round())
    == [5.0, 15.0, 15.0, 45.0]
}

test "a bus that empties on the way settles at once" {
  scaled = scale(reconcile.reconcile(route_of([(900, 0), (700, 900), (0, 700)])))
  expect scaled == Scaled { riders: [900.0, 700.0], rounds: 1, has_settled: true }
}

test "scaling says so if it runs out of work before it settles" {
  remainder = reconcile.reconcile(route_of([(9001, 0), (9000, 9000), (0, 9001)]))
  expect not scale(remainder, max_work: 1000).has_settled
  expect scale(remainder).has_settled
}

test "stops where nobody gets on or off count toward the work" {
  counts: List<(Count, Count)> = [(9001, 0), (9000, 9000), (0, 9001)]
  remainder = reconcile.reconcile(route_of(counts + List.filled(97, (Count(0), Count(0)))))
  expect scale(remainder, max_work: 30_000).rounds <= 300
}
