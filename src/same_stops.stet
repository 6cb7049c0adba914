// What it means for a stop, a lock or the mark to be the same after a paste. Only claims use this.
import ./route { Journey, Route, Stop }

// Whether two lists have the same stop at these positions: they have the same name, and as many
// stops of that name both before them and in all.
pub spec fn is_same_stop(before: [Stop], at: Size, after: [Stop], place: Size) -> Bool {
  at < before.size
    and place < after.size
    and before[at].name == after[place].name
    and count_named(before[..at], before[at].name) == count_named(after[..place], before[at].name)
    and has_as_many_visits(before, at, after)
}

spec fn count_named(stops: [Stop], name: Str) -> Int { stops.count(stop => stop.name == name) }

// Whether the name of the stop at `at` is on just as many stops in another list.
pub spec fn has_as_many_visits(before: [Stop], at: Size, after: [Stop]) -> Bool {
  at < before.size and count_named(after, before[at].name) == count_named(before, before[at].name)
}

pub spec fn has_same_names(before: [Stop], after: [Stop]) -> Bool {
  before.size == after.size and every at, stop in before { stop.name == after[at].name }
}

// Whether a journey can still be made between the same two stops, in another list.
pub spec fn has_journey(before: [Stop], journey: Journey, after: [Stop]) -> Bool {
  any moved: Journey {
    moved.from < moved.to and is_same_journey(before, journey, after, moved)
  }
}

spec fn is_same_journey(before: [Stop], journey: Journey, after: [Stop], moved: Journey) -> Bool {
  is_same_stop(before, journey.from, after, moved.from)
    and is_same_stop(before, journey.to, after, moved.to)
}

// Whether each lock of one route is in the other, with the same figure between the same two stops.
pub spec fn has_locks_of(after: Route, before: Route) -> Bool {
  every journey, riders in before.surveys {
    any moved: Journey {
      is_same_journey(before.stops, journey, after.stops, moved)
        and after.surveys.get(moved) == some(riders)
    }
  }
}

// Whether the mark has stayed with its stop. It has to go if that stop has gone or become an end,
// or if its name is now on more or fewer stops.
pub spec fn has_split_of(after: Route, before: Route) -> Bool {
  every at: Size {
    (after.split == at)
      == (before.split is some(marked)
        and is_same_stop(before.stops, marked, after.stops, at)
        and 0 < at < after.stops.size - 1)
  }
}

// No two stops are taken for one, since a later stop of a name has more of that name before it.
pub proof fn namesakes_differ(stops: [Stop]) {
  claim every later in 0..stops.size {
    every earlier in 0..later {
      count_named(stops[..earlier], stops[earlier].name)
        < count_named(stops[..later], stops[earlier].name)
    }
  }
}

pub proof fn same_names_count_alike(before: [Stop], after: [Stop], end: Size, name: Str) {
  require has_same_names(before, after), end <= before.size

  claim count_named(before[..end], name) == count_named(after[..end], name)

  if end > 0 { same_names_count_alike(before, after, end - 1, name) }
}
