import ./estimate
import ./fixtures { busy_start_counts, invented_route, route_of, worked_example_counts }
import ./route { Route }

fn table_of(typed: Route) -> JourneyTable { estimate.estimate(typed).accepted }

test "the busier half gains buses, and the quieter half loses them" {
  // Peaks of 120 on one link and 40 on two need 200 bus-links, where an even service gives each
  // 66.7.
  found = compare(table_of(route_of(busy_start_counts)), 1)
  expect found.riders == 135 and found.changing == 30
  expect found.before
    == Half { first: 0, last: 1, riders: 90, peak: 120, effect: :shorter_wait, service_change: 80 }
  expect found.after
    == Half { first: 1, last: 3, riders: 15, peak: 40, effect: :longer_wait, service_change: -40 }
  expect (found.before.service_text(), found.after.service_text()) == ("80% more", "40% fewer")
}

test "the second half gains if it's the busier, though it has fewer riders" {
  found = compare(table_of(route_of([(40, 0), (40, 40), (60, 40), (0, 60)])), 2)
  expect (found.before.riders, found.after.riders) == (80, 60)
  expect (found.before.effect.verdict, found.before.service_text()) == ("Lose", "14% fewer")
  expect (found.after.effect.verdict, found.after.service_text()) == ("Gain", "29% more")
}

test "equal halves keep today's service, even with no riders" {
  riders = each(0, 10)
  found = compare(table_of(route_of([(riders, 0), (riders, riders), (0, riders)])), 1)
  expect found.changing == 0 and found.riders_with(:same_wait) == 2 * riders
  expect found.before.service_text() == "as today" and found.after.service_change == 0
}

test "a tiny gain isn't shown as none" {
  found = compare(table_of(route_of([(1000, 0), (999, 1000), (0, 999)])), 1)
  expect found.before.service_text() == "under 1% more"
}

test "a quiet half isn't shown as losing every bus, unless nobody rides it" {
  quiet = compare(table_of(route_of([(1000, 0), (2, 1000), (0, 2)])), 1)
  expect quiet.after.service_text() == "over 99% fewer"
  empty = compare(table_of(route_of([(1000, 0), (0, 1000), (0, 0)])), 1)
  expect empty.after.service_text() == "100% fewer"
}

test "broken journeys keep surveys apart from estimates" {
  accepted = table_of(route_of(worked_example_counts, [(1, 3, 5)]))
  broken = broken_journeys(accepted, 2)
  expect broken.surveyed == 5 and broken.estimated == 55
  expect broken.journeys.map(((_, figure)) => figure.text()) == ["~55", "[5]"]
}

test "the totals agree with following each journey" (seed: u64, size: u8, choice: u8, busiest: u8) {
  n = 3 + Int(size) % 12
  at = 1 + Int(choice) % (n - 2)
  accepted = table_of(invented_route(seed, n, busiest, 20))
  found = compare(accepted, at)
  var tally = List.filled(Effect.all.size, 0), loads = List.filled(n, 0)
  for from in 0..n {
    for to in from + 1..n {
      effect = found.effect_on(Journey { from, to })
      expect (effect is :changes_bus) == (from < at and at < to)
      tally[Int(effect)] += accepted.riders[from][to]
      for link in from..to { loads[link] += accepted.riders[from][to] }
    }
  }

  expect tally == Effect.all.map(effect => found.riders_with(effect))
    and tally.sum() == found.riders
  expect loads[..at].max() == found.before.peak and loads[at..].max() == found.after.peak
  broken = broken_journeys(accepted, at)
  expect broken.surveyed + broken.estimated == found.changing
  expect broken.surveyed
    == accepted.route.surveys
      .map((journey, riders) => if journey.from < at < journey.to { Int(riders) } else { 0 })
      .sum()
  listed = broken.journeys.map(((_, figure)) => figure.riders())
  expect listed.sum() == found.changing and listed.reversed().is_sorted() and not listed.has(0)

  // No buses are added or taken away, apart from rounding each half to a whole percent.
  extra_buses = found.before.service_change * at + found.after.service_change * (n - 1 - at)
  expect 2 * extra_buses.abs() <= n - 1
}
