// Routes for the tests of every module.
import random
import ./route { Count, Journey, Route, Stop, max_count }

// Returns a route with these boarding and exit counts, whose stops are named A, B, C and so on.
// Each survey is the positions of two stops, and a number of riders.
pub fn route_of(counts: [(Count, Count)], surveys: [(Size, Size, Count)] = []) -> Route {
  var built = Route.new()
  for at, (on, off) in counts {
    built.insert_stop(at, Stop { name: "{Char(u8('A' + at % 26))}", on, off })
  }

  for (from, to, riders) in surveys { built.lock(Journey { from, to }, riders) }

  built
}

pub fn with_names(take lettered: Route, names: [Str]) -> Route {
  var named = lettered
  for at, name in names { named.replace_stop(at, Stop { ..named.stops[at], name }) }
  named
}

// Counts that agree, for a test that needs nothing special. The loads are 50, 60 and 50.
pub const plain_counts: [(Count, Count); 4] = [(50, 0), (30, 20), (20, 30), (0, 50)]
pub const plain_names: [Str; 4] = ["Ashram", "AIIMS", "Saket", "Mehrauli"]

pub fn plain_route(surveys: [(Size, Size, Count)] = []) -> Route {
  with_names(route_of(plain_counts, surveys), plain_names)
}

// The plain counts with a tenth of each exit missed. Balancing gives the plain counts back, and its
// change of 10 is the most that isn't called large.
pub const short_exit_counts: [(Count, Count); 4] = [(50, 0), (30, 18), (20, 27), (0, 45)]

// These scale to whole riders. A third of those aboard get off at C: 20 of A's 60, and 10 of
// B's 30.
pub const worked_example_counts: [(Count, Count); 4] = [(100, 0), (30, 40), (10, 30), (0, 70)]

// The first link is three times as busy as any other, so it gains from a split.
pub const busy_start_counts: [(Count, Count); 4] = [(120, 0), (10, 90), (5, 15), (0, 30)]

// With a lock from A to D, a split at B breaks both a surveyed journey and an estimated one.
pub fn busy_start_route() -> Route { route_of(busy_start_counts, [(0, 3, 20)]) }

// Scaling doesn't settle on these, since just one rider in a billion stays on past B.
pub const unsettled_counts: [(Count, Count); 3] = [
  (max_count, 0),
  (max_count - 1, max_count - 1),
  (0, max_count),
]

// Balancing these would take C's exits one past the largest count.
pub const too_large_counts: [(Count, Count); 3] = [(max_count, 0), (1, 0), (0, 5)]

// Visits every route of four stops that has up to 2 riders in each count that may have any, with no
// lock or with any one or two locks of 0 or 1.
pub fn each_small_route<E>(visit: fn(Route) fails E) {
  var locks = List<(Size, Size, Count)>()
  for from in 0..4 {
    for to in from + 1..4 { locks.extend([(from, to, 0), (from, to, 1)]) }
  }

  for code in 0..3.pow(6) {
    digits = List.filled_by(6, place => Count(code / 3.pow(place) % 3))
    counts: List<(Count, Count)> = [
      (digits[0], 0),
      (digits[1], digits[2]),
      (digits[3], digits[4]),
      (0, digits[5]),
    ]
    visit(route_of(counts))

    // Locks add nothing to a route whose totals already differ.
    if counts.sum(((on, off)) => on - off) != 0 { continue }
    for at, first in locks {
      visit(route_of(counts, [first]))
      for second in locks[..at - at % 2] { visit(route_of(counts, [first, second])) }
    }
  }
}

// Returns the tables that fit a route, by trying every later exit for every rider.
pub fn fitting_tables(typed: Route) -> List<List<List<Int>>> {
  n = typed.stops.size
  var tables: List<List<List<Int>>> = [List.filled(n, List.filled(n, 0))]
  for from, stop in typed.stops {
    for _ in 0..stop.on {
      var longer = List<List<List<Int>>>()
      for riders in tables {
        for to in from + 1..n {
          var next = riders
          next[from][to] += 1
          longer.push_unique(next)
        }
      }

      tables = longer
    }
  }

  for to, stop in typed.stops {
    tables.retain(riders => riders.sum(row => row[to]) == stop.off)
  }

  for journey, surveyed in typed.surveys {
    tables.retain(riders => riders[journey.from][journey.to] == surveyed)
  }

  tables
}

// Invents a day's journeys, and returns the counts that they'd give, so some table always fits.
// About `percent_locked` of the journeys are surveyed. Short journeys are the commonest, and some
// are empty.
pub fn invented_route(seed: u64, n: Size, busiest: Size, percent_locked: Size) -> Route {
  var rng = random.new(seed)
  var counts: List<(Count, Count)> = List.filled(n, (Count(0), Count(0)))
  var surveys = List<(Size, Size, Count)>()
  for from in 0..n {
    for to in from + 1..n {
      riders = if rng.below(4) == 0 { 0 } else { rng.below(busiest + 1) / (to - from) }
      counts[from].0 += riders
      counts[to].1 += riders
      if rng.below(100) < percent_locked { surveys.push((from, to, riders)) }
    }
  }

  route_of(counts, surveys)
}

// Moves each count up or down by as much as `percent` of itself, rounded up. Even a count of 0 may
// be one out.
pub fn miscounted_route(exact: Route, seed: u64, percent: Size) -> Route {
  var rng = random.new(seed), typed = copy exact
  for at, stop in exact.stops {
    counts = [stop.on, stop.off].map(count => {
      error = ((count + 1) * percent).ceil_div(100)
      Count(max(count - error + rng.below(2 * error + 1), 0))
    })

    typed.replace_stop(at, Stop { ..stop, on: counts[0], off: counts[1] })
  }

  typed
}

pub fn with_balancing(take typed: Route) -> Route {
  var switched = typed
  switched.set_balancing(true)
  switched
}

// Returns each lock as text such as "AB 4".
pub fn named_surveys(current: Route) -> List<Text> {
  current.surveys.map((journey, riders) => {
    "{current.stops[journey.from].name}{current.stops[journey.to].name} {riders}"
  })
}
