import ./estimate
import ./fixtures {
  each_small_route, fitting_tables, invented_route, miscounted_route, route_of, short_exit_counts,
  too_large_counts,
}

fn exits_of(counts: [(Count, Count)], surveys: [(Size, Size, Count)] = []) -> List<Count> {
  balance(route_of(counts, surveys)).stops.map(stop => stop.off)
}

test "the exits give way, around any locks" {
  expect exits_of(short_exit_counts) == [0, 20, 30, 50]
  expect exits_of(short_exit_counts, [(0, 1, 12)]) == [0, 12, 33, 55]
  expect exits_of([(10, 0), (50, 20), (40, 20), (0, 40)]) == [0, 10, 30, 60]
  expect exits_of([(10, 0), (0, 3), (0, 3), (0, 3)]).sorted() == [0, 3, 3, 4]
}

test "boardings rise to their surveys, and fall to them if there's no other journey" {
  expect balance(route_of([(10, 3), (20, 0), (7, 30)], [(0, 2, 15)]))
    == route_of([(15, 0), (20, 0), (0, 35)], [(0, 2, 15)])
  expect balance(route_of([(10, 0), (0, 1)], [(0, 1, 4)]))
    == route_of([(4, 0), (0, 4)], [(0, 1, 4)])
  expect balance(route_of([(3, 4)])) == route_of([(0, 0)]) and balance(Route.new()) == Route.new()
}

test "a stop keeps its surveyed exits, and only its other exits earn it a share" {
  expect exits_of([(9, 0), (12, 0), (0, 2), (0, 5)], [(0, 2, 4)]) == [0, 0, 4, 17]
  expect exits_of([(9, 0), (13, 0), (0, 5), (0, 5)], [(0, 2, 4)]) == [0, 0, 7, 15]
}

test "with no exits counted, riders stay on as long as they can" {
  counts: List<(Count, Count)> = [(10, 0), (5, 0), (0, 0), (0, 0)]
  expect exits_of(counts) == [0, 0, 0, 15] and exits_of(counts, [(0, 3, 0)]) == [0, 0, 10, 5]
}

test "a count that would be too large is named" {
  big = max_count
  expect exits_of(too_large_counts) fails TooLarge { stop: 2, side: :off }
  expect exits_of([(big - 1, 0), (1, 0), (0, 5)]) == [0, 0, big]

  empty = List.filled(3, (Count(0), Count(0)))
  expect exits_of(empty, [(0, 1, big), (0, 2, 1)]) fails TooLarge { stop: 0, side: :on }
  expect exits_of(empty, [(0, 2, big), (1, 2, 1)]) fails TooLarge { stop: 2, side: :off }
}

test "rounding doesn't make a count too large if it can go the other way" {
  // Of the 6 other riders, the third stop's share is 4.8, but it only has room for 4.
  big = max_count
  expect exits_of([(big - 4, 0), (6, 0), (0, big), (0, 1)], [(0, 2, big - 4)]) == [0, 0, big, 2]
}

test "every small route is given counts that a table fits, which are its own if any does" {
  each_small_route(typed => {
    balanced = balance(typed)
    expect not fitting_tables(balanced).is_empty()
    expect balanced == typed or fitting_tables(typed).is_empty()
  })
}

test "counts from real journeys stay as they are" (seed: u64, size: u8, busiest: u16, locked: u8) {
  typed = invented_route(seed, size % 30, busiest, locked % 101)
  expect balance(typed) == typed
}

test "miscounted routes get a table, whatever order the locks were made in" (
  seed: u64,
  size: u8,
  busiest: u8,
  locked: u8,
  error: u8,
) {
  typed = miscounted_route(invented_route(seed, size % 16, busiest, locked % 101), seed, error)
  balanced = balance(typed)
  expect estimate.estimate(balanced) succeeds

  surveys = typed.surveys.map((journey, riders) => (journey.from, journey.to, riders))
  expect balance(route_of(typed.stops.map(stop => (stop.on, stop.off)), surveys.reversed()))
    == balanced
}
