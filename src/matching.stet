// Finds a route's stops in a pasted sheet by name, so that its locks and its mark can follow.
import ./route { Count, Journey, Route, Stop }
import ./same_stops { has_same_names, is_same_stop }

// Where a stop is in a new list. If that has more or fewer stops of its name, it can't say which is
// which.
pub type Place = found(at: Size) | left_out | visits_changed

// A locked journey that a new list of stops has no place for. Its positions are in the old list.
pub type LostLock =
  | left_out(journey: Journey, stop: Size)
  | visits_changed(journey: Journey, stop: Size)
  | reversed(journey: Journey)

pub fn LostLock.explain(self, typed: Route) -> Text {
  (journey, problem): (Journey, Text) = match self {
    :left_out(locked, stop) => (locked, "leaves out {typed.label(stop)}")
    :visits_changed(locked, stop) =>
      (locked, "changes how many stops are named {typed.stops[stop].name}")
    :reversed(locked) => (locked, "has those stops the other way round")
  }

  "the journey from {typed.label(journey.from)} to {typed.label(journey.to)} is locked, "
    + "and the sheet {problem}. Unlock it first."
}

// Whether no two stops are taken for one.
spec fn are_distinct(places: [Place]) -> Bool {
  every later in 0..places.size {
    every earlier in 0..later {
      places[later] is not :found(_) or places[earlier] != places[later]
    }
  }
}

// Returns a place for each of the stops `before`.
pub fn match_stops(before: [Stop], after: [Stop]) -> List<Place> {
  claim result.size == before.size
  claim every at in 0..before.size {
    every place: Size {
      (result[at] == :found(place)) == is_same_stop(before, at, after, place)
    }
  }

  claim are_distinct(result) by { same_stops.namesakes_differ(before) }

  // In a recount of the same stops, none of them moves.
  claim if has_same_names(before, after) {
    every at in 0..result.size { result[at] == :found(at) }
  } by {
    // Each name has been seen as often in both lists, by this stop and in all.
    prove every at in 0..before.size { is_same_stop(before, at, after, at) } by {
      same_stops.same_names_count_alike(before, after, at, before[at].name)
      same_stops.same_names_count_alike(before, after, after.size, before[at].name)
    }
  }

  List.filled_by(before.size, at => find_same_stop(before, at, after))
}

// The second stop of a name is the second of that name in the other list, and so on.
fn find_same_stop(before: [Stop], at: Size, after: [Stop]) -> Place {
  require at < before.size

  claim every place: Size {
    (result == :found(place)) == is_same_stop(before, at, after, place)
  }

  claim never panics

  name = before[at].name
  visits_after = visits(after, name)
  if visits_after == 0 { return :left_out }
  if visits_after != visits(before, name) { return :visits_changed }

  var earlier = visits(before[..at], name)
  for place, stop in after {
    if stop.name != name { continue }
    if earlier == 0 { return :found(place) }
    earlier -= 1
  }

  panic("both lists have as many stops of this name")
}

fn visits(stops: [Stop], name: Str) -> Int { stops.count(stop => stop.name == name) }

// Returns the locks between their stops' new places, or fails with the first that would be lost.
pub fn move_locks(surveys: Map<Journey, Count>, places: [Place]) -> Map<Journey, Count> {
  proved require are_distinct(places)

  var moved = Map<Journey, Count>()
  for journey, riders in surveys {
    invariant every done, figure in surveys {
      _rest.has(done)
        or (places[done.from] is :found(from)
          and places[done.to] is :found(to)
          and moved.get(Journey { from, to }) == some(figure))
    }

    moved[move_journey(journey, places)] = riders
  }

  moved
}

// If neither end is found, one whose name has gone altogether is the one that's reported.
fn move_journey(journey: Journey, places: [Place]) -> Journey {
  match (places[journey.from], places[journey.to]) {
    (:found(from), :found(to)) if from < to => Journey { from, to }
    (:found(_), :found(_)) => fail LostLock.reversed(journey)
    (:left_out, _) => fail LostLock.left_out(journey, journey.from)
    (_, :left_out) => fail LostLock.left_out(journey, journey.to)
    (:visits_changed, _) => fail LostLock.visits_changed(journey, journey.from)
    (_, :visits_changed) => fail LostLock.visits_changed(journey, journey.to)
  }
}
