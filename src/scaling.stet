// Fills the unlocked journeys by repeatedly scaling rows and columns to their counts. This is
// iterative proportional fitting, from a start at which every journey is equally likely.
import ./reconcile { Remainder }
import ./route { Count }

// Scaling has settled when all the rows together miss their counts by less than this many riders.
const tolerance = 0.001

// Scaling is slow to settle where a tiny share of the riders links two parts of a route. It stops
// after about this many updates of a cell or a stop, within a range of rounds, so that the screen
// doesn't freeze.
const work_limit = 300_000_000
const min_rounds = 200
const max_rounds = 1_000_000

// `riders` has a fraction for each of the Remainder's journeys.
pub data Scaled { riders: List<F64>, rounds: Size, has_settled: Bool }

pub fn scale(remainder: Remainder, max_work: Size = work_limit) -> Scaled {
  // **Scaling stops in time.** Each round visits every journey and every stop.
  claim result.rounds <= min_rounds
    or (result.rounds * remainder.journeys.size <= max_work
      and result.rounds * remainder.on.size <= max_work)

  journeys = remainder.journeys
  n = remainder.on.size
  var riders = List.filled(journeys.size, 1.0)
  if journeys.is_empty() { return Scaled { riders, rounds: 0, has_settled: true } }

  var row_sums = List.filled(n, 0.0)
  for journey in journeys { row_sums[journey.from] += 1.0 }

  last_round = (max_work / max(journeys.size, n)).clamp(min_rounds, max_rounds)
  for round in 1..=last_round {
    row_factors = factors(remainder.on, row_sums)
    var column_sums = List.filled(n, 0.0)
    for cell, journey in journeys {
      riders[cell] *= row_factors[journey.from]
      column_sums[journey.to] += riders[cell]
    }

    column_factors = factors(remainder.off, column_sums)
    row_sums = List.filled(n, 0.0)
    for cell, journey in journeys {
      riders[cell] *= column_factors[journey.to]
      row_sums[journey.from] += riders[cell]
    }

    // The columns have just been made to match, so only the rows can be off.
    var error = 0.0
    for at, sum in row_sums { error += (sum - F64(remainder.on[at])).abs() }
    if error < tolerance { return Scaled { riders, rounds: round, has_settled: true } }
  }

  Scaled { riders, rounds: last_round, has_settled: false }
}

// A row or a column that has no journeys has nothing to scale.
fn factors(counts: [Count], sums: [F64]) -> List<F64> {
  List.filled_by(counts.size, at => if sums[at] > 0.0 { F64(counts[at]) / sums[at] } else { 1.0 })
}
