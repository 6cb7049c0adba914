// Shares the unsurveyed riders among the exits, as nearly in proportion to their counts as any
// table allows.
import ./placing { Placement }
import ./reconcile { Remainder }
import ./route { Journey }

// Returns how many of `typed.on`, who all need a journey to take, get off at each stop. `typed.off`
// only gives the proportions. A share is only rounded up past its stop's limit as a last resort.
pub fn share_exits(typed: Remainder, limits: [Int]) -> List<Int> {
  require typed.off.size == typed.on.size, limits.size == typed.on.size

  var shares = shares_of_uncounted_stops(typed)

  // Each group of journeys has its origins and its exits to itself.
  var groups: List<List<Journey>> = [
    typed.journeys.filter(journey => typed.on[journey.from] > 0 and typed.off[journey.to] > 0),
  ]

  while groups.pop() is some(journeys) {
    group = part_of(typed, journeys)
    (riders, counted) = (i128(group.on.sum()), i128(group.off.sum()))

    // Try the same ratio at every exit. To keep the shares whole, a rider is cut in `counted`
    // parts.
    var placement =
      Placement.new(journeys, group.on.map(on => on * counted), group.off.map(off => off * riders))
    crowded = placement.fill()
    if crowded.origins.has(true) {
      // The crowded exits need a higher ratio for the riders who can go nowhere else. The others
      // are left with a lower one, so they keep every rider who can reach them.
      groups.push(journeys.filter(journey => crowded.origins[journey.from]))
      groups.push(journeys.filter(journey => not crowded.exits[journey.to]))
    } else if riders > 0 {
      for at, share in round_shares(group, limits) { shares[at] += share }
    }
  }

  shares
}

// Riders who can't reach a stop that has other exits get off at the last stop that they can reach.
fn shares_of_uncounted_stops(typed: Remainder) -> List<Int> {
  n = typed.on.size
  var last_exit = List.filled(n, Size(0)), has_counted_exit = List.filled(n, false)
  for Journey { from, to } in typed.journeys {
    last_exit[from] = max(last_exit[from], to)
    if typed.off[to] > 0 { has_counted_exit[from] = true }
  }

  var shares = List.filled(n, 0)
  for from, on in typed.on {
    if not has_counted_exit[from] { shares[last_exit[from]] += on }
  }

  shares
}

// Keeps just the boardings and the exits at the ends of these journeys.
fn part_of(typed: Remainder, journeys: [Journey]) -> Remainder {
  n = typed.on.size
  var part = Remainder { on: List.filled(n, 0), off: List.filled(n, 0), journeys: copy journeys }
  for Journey { from, to } in journeys {
    (part.on[from], part.off[to]) = (typed.on[from], typed.off[to])
  }

  part
}

// Rounds the shares of a group whose exits all have the same ratio. They start rounded down, and
// then each in turn takes one more rider if anyone who's left over can be placed there.
fn round_shares(group: Remainder, limits: [Int]) -> List<Int> {
  (riders, counted) = (i128(group.on.sum()), i128(group.off.sum()))
  var shares = group.off.map(off => off * riders / counted)
  fractions = group.off.map(off => Int(off * riders % counted))
  var turns = List.filled_by(shares.size, at => Size(at)).filter(at => fractions[at] > 0)
  turns.sort_by(at => (shares[at] >= limits[at], -fractions[at]))

  var placement = Placement.new(group.journeys, group.on.map(on => i128(on)), shares)
  _ = placement.fill()
  for at in turns {
    shares[at] += 1
    placement.add_room(at)
    _ = placement.fill()
  }

  List.filled_by(shares.size, at => Int(shares[at] - placement.room[at]))
}
