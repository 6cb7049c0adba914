// From a route's counts and locks to an accepted table.
import ./evidence { is_true }
import ./journeys { JourneyTable }
import ./reconcile
import ./rounding
import ./route { Count, Route }
import ./scaling

// If scaling didn't settle, the table still fits, but its estimates are rougher.
pub data Estimate { accepted: JourneyTable, rounds: Size, has_settled: Bool }

// Fails with a Conflict if no table fits.
pub fn estimate(route: Route) -> Estimate {
  // The table is for this route, so it fits these counts and these locks.
  claim if succeeds { identical(result.accepted.route, route) }
  claim if fails report { is_true(report, route) }

  remainder = reconcile.reconcile(route)
  scaled = scaling.scale(remainder)
  estimates = rounding.round_to_counts(remainder, scaled.riders)

  n = route.stops.size
  var riders = List.filled(n, List.filled(n, Count(0)))
  for journey, surveyed in route.surveys { riders[journey.from][journey.to] = surveyed }
  for cell, journey in remainder.journeys { riders[journey.from][journey.to] = estimates[cell] }

  accepted = journeys.accept(route, riders) else panic("a reconciled route's table didn't fit")
  Estimate { accepted, rounds: scaled.rounds, has_settled: scaled.has_settled }
}
