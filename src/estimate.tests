import ./fixtures {
  each_small_route, fitting_tables, invented_route, route_of, unsettled_counts,
  worked_example_counts,
}
import ./route { Journey, max_count }

test "a worked example" {
  typed = route_of(worked_example_counts)
  expect estimate(typed).accepted.riders
    == [[0, 40, 20, 40], [0, 0, 10, 20], [0, 0, 0, 10], [0, 0, 0, 0]]
}

test "a lock moves the estimates around it" {
  typed = route_of(worked_example_counts, [(0, 3, 55)])
  expect estimate(typed).accepted.riders
    == [[0, 40, 5, 55], [0, 0, 25, 5], [0, 0, 0, 10], [0, 0, 0, 0]]
}

test "every small route gets one of the tables that a full search finds, if there are any" {
  each_small_route(typed => {
    tables = fitting_tables(typed)
    found = estimate(typed) catch _ {
      expect tables.is_empty()
      return
    }

    expect tables.has(found.accepted.riders.map(row => row.map(count => Int(count))))
  })
}

test "counts from real journeys always get a table" (
  seed: u64,
  size: u8,
  busiest: u16,
  locked: u8,
) {
  expect estimate(invented_route(seed, size % 30, busiest, locked % 101)) succeeds
}

test "locking an estimate never makes a conflict" (seed: u64, choices: List<(u8, u8)>) {
  var typed = invented_route(seed, 8, 20, 10)
  for (from, to) in choices.first_items(12) {
    riders = estimate(typed).accepted.riders
    journey = Journey { from: from % 8, to: to % 8 }
    typed.lock(journey, riders[journey.from][journey.to]) catch _ { continue }
  }

  expect estimate(typed) succeeds
}

test "the largest counts get a table, even if scaling can't settle" {
  big = max_count
  found = estimate(route_of(unsettled_counts))
  expect found.accepted.riders == [[0, big - 1, 1], [0, 0, big - 1], [0, 0, 0]]
  expect not found.has_settled

  // The load here is too large for 32 bits.
  expect estimate(
    route_of(List.filled(9, (big, Count(0))) + List.filled(9, (Count(0), big)))
  ).has_settled
}

test "a wrong survey gets a table, or a report that's true" (seed: u64, locks: List<(u8, u8, u8)>) {
  var typed = invented_route(seed, 7, 8, 30)
  for (from, to, riders) in locks.first_items(6) {
    typed.lock(Journey { from: from % 7, to: to % 7 }, riders % 4) catch _ { continue }
  }

  surveyed_from = List.filled_by(
    7,
    at => typed.surveys
      .map((journey, riders) => if journey.from == at { Int(riders) } else { 0 })
      .sum(),
  )
  surveyed_to = List.filled_by(
    7,
    at => typed.surveys
      .map((journey, riders) => if journey.to == at { Int(riders) } else { 0 })
      .sum(),
  )
  left_on = List.filled_by(7, at => typed.stops[at].on - surveyed_from[at])
  left_off = List.filled_by(7, at => typed.stops[at].off - surveyed_to[at])

  _ = estimate(typed) catch found {
    match found {
      :surveys_exceed_on(at, surveyed) => {
        expect surveyed == surveyed_from[at] and left_on[at] < 0
      }
      :surveys_exceed_off(at, surveyed) => {
        expect surveyed == surveyed_to[at] and left_off[at] < 0
      }
      :stranded(stranded) => {
        expect stranded.riders == stranded.origins.sum(at => left_on[at])
        expect stranded.room == stranded.exits.sum(at => left_off[at])
          and stranded.room < stranded.riders
        for to in 0..7 {
          is_reachable =
            stranded.origins.any(from => from < to and not typed.surveys.has(Journey { from, to }))
          expect stranded.exits.has(to) == (is_reachable and left_off[to] > 0)
        }
      }
      else => panic("the counts themselves came from real journeys")
    }

    return
  }

  expect left_on.all(left => left >= 0) and left_off.all(left => left >= 0)
}
