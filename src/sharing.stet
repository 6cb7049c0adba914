// Shares the unsurveyed riders among the exits, as nearly in proportion to their counts as any
// table allows.
import ./placing { Placement }
import ./route { Count, Journey }

// Riders who are to be given exits. `on` has how many get on at each stop, who all need one of the
// `journeys` to take. `weights` only gives the exits' proportions, so its total needn't match.
pub data Group { on: List<Count>, weights: List<Count>, journeys: List<Journey> }

// Returns how many get off at each stop. A share is only rounded up past its stop's limit as a last
// resort.
pub fn share_exits(everyone: Group, limits: [Int]) -> List<Int> {
  require everyone.weights.size == everyone.on.size, limits.size == everyone.on.size

  var shares = shares_of_uncounted_stops(everyone)

  // The journeys of each group, which has its origins and its exits to itself.
  var groups: List<List<Journey>> = [
    everyone.journeys.filter(
      journey => everyone.on[journey.from] > 0 and everyone.weights[journey.to] > 0
    ),
  ]

  while groups.pop() is some(journeys) {
    group = part_of(everyone, journeys)
    (riders, total_weight) = (i128(group.on.sum()), i128(group.weights.sum()))

    // Try the same ratio at every exit. To keep the shares whole, a rider is cut in `total_weight`
    // parts.
    var placement = Placement.new(
      journeys,
      group.on.map(on => on * total_weight),
      group.weights.map(weight => weight * riders),
    )
    crowded = placement.fill()
    if crowded.origins.has(true) {
      // The crowded exits need a higher ratio for the riders who can go nowhere else. The others
      // are left with a lower one, so they keep every rider who can reach them.
      groups.push(journeys.filter(journey => crowded.origins[journey.from]))
      groups.push(journeys.filter(journey => not crowded.exits[journey.to]))
    } else if riders > 0 {
      for at, share in round_shares(group, limits) { shares[at] += share }
    }
  }

  shares
}

// Riders who can't reach a stop that has other exits get off at the last stop that they can reach.
fn shares_of_uncounted_stops(everyone: Group) -> List<Int> {
  n = everyone.on.size
  var last_exit = List.filled(n, Size(0)), has_counted_exit = List.filled(n, false)
  for Journey { from, to } in everyone.journeys {
    last_exit[from] = max(last_exit[from], to)
    if everyone.weights[to] > 0 { has_counted_exit[from] = true }
  }

  var shares = List.filled(n, 0)
  for from, on in everyone.on {
    if not has_counted_exit[from] { shares[last_exit[from]] += on }
  }

  shares
}

// Keeps just the boardings and the weights at the ends of these journeys.
fn part_of(everyone: Group, journeys: [Journey]) -> Group {
  n = everyone.on.size
  var part = Group { on: List.filled(n, 0), weights: List.filled(n, 0), journeys: copy journeys }
  for Journey { from, to } in journeys {
    (part.on[from], part.weights[to]) = (everyone.on[from], everyone.weights[to])
  }

  part
}

// Rounds the shares of a group whose exits all have the same ratio. They start rounded down, and
// then each in turn takes one more rider if anyone who's left over can be placed there.
fn round_shares(group: Group, limits: [Int]) -> List<Int> {
  (riders, total_weight) = (i128(group.on.sum()), i128(group.weights.sum()))
  var shares = group.weights.map(weight => weight * riders / total_weight)
  fractions = group.weights.map(weight => Int(weight * riders % total_weight))
  var turns = List.filled_by(shares.size, at => Size(at)).filter(at => fractions[at] > 0)
  turns.sort_by(at => (shares[at] >= limits[at], -fractions[at]))

  var placement = Placement.new(group.journeys, group.on.map(on => i128(on)), shares)
  _ = placement.fill()
  for at in turns {
    shares[at] += 1
    placement.add_room(at)
    _ = placement.fill()
  }

  List.filled_by(shares.size, at => Int(shares[at] - placement.room[at]))
}
