// A route together with what follows from it, so that the two can't get out of step.
import ./balancing { TooLarge, is_balanced }
import ./changes { Changes, Reading }
import ./conflict { Conflict }
import ./estimate { Estimate }
import ./evidence { is_true }
import ./journeys { Figure }
import ./route { Journey, Route, Side }

// An Estimate's own route has the counts that its table matches, which may be balanced ones.
pub type Outcome = estimated(Estimate) | unreconciled(Conflict) | too_large(TooLarge)

// `route` is always as it was typed.
pub type Study { pub readonly route: Route, pub readonly outcome: Outcome }
  // **The table is never stale.** It's for the counts and the locks as they are now, or with
  // balancing on, for a balanced copy of them.
  claim if @outcome is :estimated(found) {
    identical(found.accepted.route, @route)
      or (needs_balancing(@route) and is_balanced(found.accepted.route, @route))
  }

  // **There's only no table when a true report says why,** or with balancing on, when a count would
  // be too large.
  claim if @outcome is :unreconciled(report) { is_true(report, @route) and not @route.is_balancing }
  claim if @outcome is :too_large(_) { needs_balancing(@route) }

// **Counts that already fit stay as they are,** since no table fits counts that have a true report.
spec fn needs_balancing(typed: Route) -> Bool {
  typed.is_balancing and any report: Conflict { is_true(report, typed) }
}

pub fn Study.new(take route: Route) -> Study {
  claim identical(result.route, route)

  found = estimate.estimate(route) catch reason {
    if not route.is_balancing { return Study { route, outcome: :unreconciled(reason) } }
    balanced = balancing.balance(route) catch count {
      return Study { route, outcome: :too_large(count) }
    }

    estimate.estimate(balanced) catch _ { panic("a table fits balanced counts") }
  }

  Study { route, outcome: :estimated(found) }
}

// The route with the counts that are in use. They're the typed ones while there's no table.
pub fn Study.in_use(self) -> read Route {
  if @outcome is :estimated(found) { found.accepted.route } else { @route }
}

pub fn Study.count(self, at: Size, side: Side) -> Reading {
  require at < @route.stops.size

  // **A count is shown as the table has it,** along with what was typed.
  claim result.typed == if side is :on { @route.stops[at].on } else { @route.stops[at].off }
  claim result.in_use == match @outcome {
    :estimated(found) if side is :on => found.accepted.riders[at].sum()
    :estimated(found) => found.accepted.riders.sum(row => row[at])
    else => result.typed
  }

  Reading { typed: @route.stops[at].count(side), in_use: @in_use().stops[at].count(side) }
}

pub fn Study.total(self, side: Side) -> Reading {
  Reading {
    typed: @route.stops.sum(stop => stop.count(side)),
    in_use: @in_use().stops.sum(stop => stop.count(side)),
  }
}

// How far the counts in use are from the typed ones.
pub fn Study.changes(self) -> Changes { changes.between(@route, @in_use()) }

pub fn Study.conflict(self) -> Conflict? {
  if @outcome is :unreconciled(reason) { reason } else { none }
}

// Returns none for an unlocked journey while there's no table.
pub fn Study.figure(self, journey: Journey) -> Figure? {
  require @route.is_journey(journey)

  // **A locked journey always shows its own figure,** and no other journey is called surveyed.
  claim match result {
    some(:surveyed(riders)) => @route.surveys.get(journey) is some(locked) and riders == locked
    some(:estimated(_)) | none => not @route.surveys.has(journey)
  }

  // **Any other journey shows the table's figure,** whenever there's a table.
  claim if not @route.surveys.has(journey) {
    match @outcome {
      :estimated(found) => result is some(:estimated(riders))
        and riders == found.accepted.riders[journey.from][journey.to]
      :unreconciled(_) | :too_large(_) => result is none
    }
  }

  match @outcome {
    :estimated(found) => found.accepted.figure(journey)
    :unreconciled(_) | :too_large(_) => Figure.surveyed(try @route.surveys.get(journey))
  }
}
