// The accepted table of journeys. The only way to get one is to pass the check in `accept`, so the
// estimator can be as clever as it likes.
import ./route { Count, Journey, Route }

// `riders[from][to]` is how many got on at one stop and off at the other. `route` has the counts
// that the table matches, which may be balanced ones.
pub type JourneyTable { pub readonly route: Route, pub readonly riders: List<List<Count>> }
  claim fits(@route, @riders)

pub spec fn fits(route: Route, riders: [List<Count>]) -> Bool {
  n = route.stops.size
  riders.size == n
    and (every row in riders { row.size == n })
    // **Nobody gets off before boarding,** or where they boarded.
    and (every from in 0..n {
      every to in 0..=from { riders[from][to] == 0 }
    })
    // **Every stop's counts are matched.**
    and (every at in 0..n { riders[at].sum() == route.stops[at].on })
    and (every at in 0..n { riders.sum(row => row[at]) == route.stops[at].off })
    // **Locked cells never change.**
    and (every journey, surveyed in route.surveys {
      journey.from < n and journey.to < n and riders[journey.from][journey.to] == surveyed
    })
}

pub fn accept(take route: Route, take riders: List<List<Count>>) -> JourneyTable? {
  claim (result is not none) == fits(route, riders)
  claim if result is some(accepted) {
    identical(accepted.route, route) and accepted.riders == riders
  }

  n = route.stops.size
  if riders.size != n or riders.any(row => row.size != n) { return none }
  for at, stop in route.stops {
    if riders[at][..=at].any(count => count != 0) { return none }
    if riders[at].sum() != stop.on or riders.sum(row => row[at]) != stop.off { return none }
  }

  if route.surveys.any((journey, surveyed) => riders[journey.from][journey.to] != surveyed) {
    return none
  }

  JourneyTable { route, riders }
}

// A number of riders, and how it's known.
pub type Figure = surveyed(Int) | estimated(Int)

pub fn JourneyTable.figure(self, journey: Journey) -> Figure {
  require @route.is_journey(journey)

  // **Only a locked figure is called surveyed,** and it's the one that was locked.
  claim match result {
    :surveyed(riders) => @route.surveys.get(journey) is some(locked) and riders == locked
    :estimated(riders) =>
      not @route.surveys.has(journey) and riders == @riders[journey.from][journey.to]
  }

  riders = @riders[journey.from][journey.to]
  if @route.surveys.has(journey) { :surveyed(riders) } else { :estimated(riders) }
}

pub fn Figure.riders(self) -> Int {
  match self {
    :surveyed(riders) | :estimated(riders) => riders
  }
}

pub fn Figure.text(self) -> Text {
  // **An estimate never looks like a survey,** even without color.
  claim result.starts_with("~") == (self is :estimated(_))

  // **The number between the marks is the figure's own,** and a survey never looks like a count.
  claim match self {
    :surveyed(riders) => result.strip_prefix("[")?.strip_suffix("]")?.to_int() == some(riders)
    :estimated(riders) => result.strip_prefix("~")?.to_int() == some(riders)
  }

  match self {
    :surveyed(riders) => "[{riders}]"
    :estimated(riders) => "~{riders}"
  }
}
