import random
import ./route { max_count }

// Every journey is unlocked, apart from those that are listed.
fn group_of(on: [Count], weights: [Count], locked: [(Int, Int)] = []) -> Group {
  var journeys = List<Journey>()
  for from in 0..on.size {
    for to in from + 1..on.size {
      if not locked.has((from, to)) { journeys.push(Journey { from, to }) }
    }
  }

  Group { on: copy on, weights: copy weights, journeys }
}

fn shares_of(group: Group) -> List<Int> {
  share_exits(group, List.filled(group.on.size, max_count))
}

test "riders are shared in proportion to the exits" {
  expect shares_of(group_of([50, 30, 20, 0], [0, 18, 27, 45])) == [0, 20, 30, 50]
  expect shares_of(group_of([], [])) == []
}

test "a stop that too few can reach gets them all, and the rest stay in proportion" {
  expect shares_of(group_of([10, 50, 40, 0], [0, 20, 20, 40])) == [0, 10, 30, 60]
  expect shares_of(group_of([0, 6, 0], [4, 4, 4])) == [0, 0, 6]
}

test "riders who can't reach a counted exit get off at the last stop that they can" {
  expect shares_of(group_of([10, 5, 0, 0], [0, 0, 0, 0])) == [0, 0, 0, 15]
  expect shares_of(group_of([10, 5, 0, 0], [0, 0, 0, 0], [(0, 3)])) == [0, 0, 10, 5]
  expect shares_of(group_of([10, 5, 0, 0], [0, 1, 0, 0])) == [0, 10, 0, 5]
}

test "the largest fraction is rounded up, unless that would pass its limit" {
  group = group_of([11, 0, 0, 0], [0, 2, 5, 3])
  expect shares_of(group) == [0, 2, 6, 3]
  expect share_exits(group, [9, 9, 5, 9]) == [0, 2, 5, 4]
  expect share_exits(group, [0, 2, 5, 3]).sum() == 11
}

test "a share is only rounded up if a rider can get there" {
  // Each share is half a rider, and only one of the two can reach the first two exits.
  expect shares_of(group_of([1, 0, 1, 0, 0], [0, 1, 1, 1, 1])) == [0, 1, 0, 1, 0]
}

// A set of stops is a number, with a bit for each.
fn has_stop(stops: Int, at: Int) -> Bool { stops / 2.pow(at) % 2 == 1 }

fn can_reach(group: Group, from: Int, stops: Int) -> Bool {
  group.journeys.any(journey => journey.from == from and has_stop(stops, journey.to))
}

fn sum_at(n: Size, is_included: fn(Int) -> Bool, amount: fn(Int) -> Int) -> Int {
  List.filled_by(n, at => if is_included(at) { amount(at) } else { 0 }).sum()
}

// Returns each share as a numerator and a denominator, with no flow. A set of stops can't get more
// than the riders who can reach it, so the set where that's the lowest ratio gets all of those.
fn exact_shares(group: Group) -> List<(i128, i128)> {
  n = group.on.size
  var shares = List.filled(n, (i128(0), i128(1))), left = copy group.on
  var open = sum_at(n, at => group.weights[at] > 0, at => 2.pow(at))
  while open > 0 {
    var lowest = 0, riders = i128(1), counted = i128(0)
    for stops in 1..2.pow(n) {
      if (stops & open) != stops { continue }
      reaching = i128(sum_at(n, from => can_reach(group, from, stops), from => left[from]))
      exits = i128(sum_at(n, at => has_stop(stops, at), at => group.weights[at]))
      if reaching * counted < riders * exits {
        (lowest, riders, counted) = (stops, reaching, exits)
      }
    }

    for at in 0..n {
      if has_stop(lowest, at) { shares[at] = (group.weights[at] * riders, counted) }
      if can_reach(group, at, lowest) { left[at] = 0 }
    }

    open -= lowest
  }

  for from, riders in left {
    last = group.journeys.last_where(journey => journey.from == from) else continue
    shares[last.to].0 += riders * shares[last.to].1
  }

  shares
}

fn expect_fair_shares(group: Group) {
  n = group.on.size
  shares = shares_of(group)
  for at, (numerator, denominator) in exact_shares(group) {
    expect (shares[at] * denominator - numerator).abs() < denominator
  }

  // A table fits just if everyone gets off, and no stops take more riders than can reach them.
  expect shares.sum() == group.on.sum()
  for stops in 0..2.pow(n) {
    expect sum_at(n, at => has_stop(stops, at), at => shares[at])
      <= sum_at(n, from => can_reach(group, from, stops), from => group.on[from])
  }
}

test "each share is the exact one rounded up or down, and a table fits" (seed: u64) {
  var rng = random.new(seed)
  for _ in 0..8 {
    n = 2 + rng.below(7)
    largest = [2, 9, 200, max_count][rng.below(4)]
    counts = List.filled_by(2 * n, _ => {
      Count([0, 1, largest, rng.below(largest), rng.below(largest)][rng.below(5)])
    })

    locks = List.filled_by(rng.below(2 * n * n), _ => (rng.below(2 * n), rng.below(n)))
    var group = group_of(counts[..n], counts[n..], locks)
    for from in 0..n {
      if not group.journeys.any(journey => journey.from == from) { group.on[from] = 0 }
    }

    expect_fair_shares(group)
  }
}
