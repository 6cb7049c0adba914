import ./fixtures { route_of }

fn three_stops() -> Route { route_of([(5, 0), (2, 3), (0, 4)], [(0, 1, 3)]) }

test "a table that fits is accepted, and tells surveys from estimates" {
  accepted = accept(three_stops(), [[0, 3, 2], [0, 0, 2], [0, 0, 0]]) else panic("it fits")
  expect accepted.figure(Journey { from: 0, to: 1 }).text() == "[3]"
  expect accepted.figure(Journey { from: 0, to: 2 }).text() == "~2"
}

test "a table that misses a count, or has the wrong shape, is rejected" {
  expect accept(three_stops(), [[0, 3, 3], [0, 0, 1], [0, 0, 0]]) is none
  expect accept(route_of([(5, 0), (0, 3), (0, 2)]), [[0, 2, 3], [0, 0, 0], [0, 0, 0]]) is none
  expect accept(three_stops(), [[0, 3, 2], [0, 0, 2]]) is none
  expect accept(three_stops(), [[0, 3, 2], [0, 0, 2], []]) is none
}

test "a table that matches the counts by riding backward or nowhere is rejected" {
  expect accept(route_of([(0, 1), (1, 0)]), [[0, 0], [1, 0]]) is none
  expect accept(route_of([(1, 1)]), [[1]]) is none
}

test "a table that matches the counts by changing a survey is rejected" {
  counts: List<(Count, Count)> = [(1, 0), (1, 0), (0, 1), (0, 1)]
  riders: List<List<Count>> = [[0, 0, 1, 0], [0, 0, 0, 1], [0, 0, 0, 0], [0, 0, 0, 0]]
  expect accept(route_of(counts), riders) is not none
  expect accept(route_of(counts, [(0, 2, 0)]), riders) is none
}
