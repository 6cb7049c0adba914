// A route together with what follows from it, so that the two can't get out of step.
import ./conflict { Conflict }
import ./estimate { Estimate }
import ./evidence { is_true }
import ./journeys { Figure }
import ./route { Journey, Route }

pub type Outcome = estimated(Estimate) | unreconciled(Conflict)

pub type Study { pub readonly route: Route, pub readonly outcome: Outcome }
  // **The table is never stale.** It's for the counts and the locks as they are now.
  claim if @outcome is :estimated(found) { identical(found.accepted.route, @route) }
  // **There's only no table when a true report says why.**
  claim if @outcome is :unreconciled(report) { is_true(report, @route) }

pub fn Study.new(take route: Route) -> Study {
  claim identical(result.route, route)

  found = estimate.estimate(route) catch reason {
    return Study { route, outcome: :unreconciled(reason) }
  }

  Study { route, outcome: :estimated(found) }
}

pub fn Study.conflict(self) -> Conflict? {
  if @outcome is :unreconciled(reason) { reason } else { none }
}

// Returns none for an unlocked journey while the counts can't be reconciled.
pub fn Study.figure(self, journey: Journey) -> Figure? {
  require @route.is_journey(journey)

  // **A locked journey always shows its own figure,** and no other journey is called surveyed.
  claim match result {
    some(:surveyed(riders)) => @route.surveys.get(journey) is some(locked) and riders == locked
    some(:estimated(_)) | none => not @route.surveys.has(journey)
  }

  // **Any other journey shows the table's figure,** whenever there's a table.
  claim if not @route.surveys.has(journey) {
    match @outcome {
      :estimated(found) => result is some(:estimated(riders))
        and riders == found.accepted.riders[journey.from][journey.to]
      :unreconciled(_) => result is none
    }
  }

  match @outcome {
    :estimated(found) => found.accepted.figure(journey)
    :unreconciled(_) => Figure.surveyed(try @route.surveys.get(journey))
  }
}
