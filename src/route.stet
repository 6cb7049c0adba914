// The stops, counts and surveys of one direction of a route. Nothing here is estimated.
//
// A Route is called `typed` if it has the planner's own counts, `balanced` if it's balancing's
// copy, and `in_use` if it's whichever of those the screens show. Code that suits either calls it
// `route`.
import ./matching
import ./same_stops { has_journey, has_locks_of, has_same_names, has_split_of }

// A number of passengers. Nine digits fit the 32-bit capacities of the flow solver.
pub const max_count = 999_999_999
pub type Count = Int where 0 <= it <= max_count

pub fn parse_count(text: Str) -> Count? { Count.of(try text.parse_digits(10)) }

pub type Name = Text where not it.is_blank(), "can't be blank"

pub data Stop { name: Name, on: Count = 0, off: Count = 0 }

// Which of a stop's two counts is meant.
pub type Side = on | off

pub fn Stop.count(self, side: Side) -> Count {
  if side is :on { @on } else { @off }
}

// The positions of the stops where a rider gets on and off.
pub data Journey { from: Size, to: Size }

// Returns whether the rider is on the bus both as it reaches this stop and as it leaves.
pub fn Journey.passes(self, at: Size) -> Bool { @from < at < @to }

// The stops are in the order that the bus calls at them. `surveys` has the locked journey totals.
pub type Route {
  pub readonly stops: List<Stop> = [],
  pub readonly surveys: Map<Journey, Count> = Map(),
  // The stop where the planner is thinking of splitting the route.
  pub readonly split: Size? = none,
  // Whether to balance counts that don't agree. That's done on a copy of the route.
  pub readonly is_balancing: Bool = false,
}
  // **Surveys go forward.** A surveyed journey ends at a later stop of the route.
  claim every journey, _ in @surveys { journey.from < journey.to < @stops.size }
  claim if @split is some(at) { 0 < at < @stops.size - 1 }

pub table Refusal | message: Str {
  not_a_journey   | "A journey has to end at a later stop of the route."
  locked          | "That journey is locked. Unlock it before you enter another figure."
  stop_surveyed   | "That stop has locked journeys. Unlock them before you delete it."
  not_on_the_way  | "A route can only be split at a stop between its first and last."
}

pub fn Route.new() -> Route { Route {} }

// A stop's name and number. Names can repeat, as they do on a ring route.
pub fn Route.label(self, at: Size) -> Text { "{@stops[at].name} (stop {at + 1})" }

pub fn Route.is_journey(self, journey: Journey) -> Bool { journey.from < journey.to < @stops.size }

pub fn Route.can_split_at(self, at: Size) -> Bool { 0 < at < @stops.size - 1 }

pub fn Route.lock(edit self, journey: Journey, riders: Count) {
  // **A lock is never overwritten.** Any other journey can be locked.
  claim succeeds == (journey.from < journey.to < @stops.size and not (old @surveys).has(journey))
  claim if succeeds { @surveys.get(journey) == some(riders) }
  claim every other: Journey {
    if fails or other != journey { @surveys.get(other) == (old @surveys).get(other) }
  }

  claim @stops == old @stops, @split == old @split

  if not @is_journey(journey) { fail Refusal.not_a_journey }
  if @surveys.has(journey) { fail Refusal.locked }
  @surveys[journey] = riders
}

pub fn Route.unlock(edit self, journey: Journey) {
  claim not @surveys.has(journey)
  claim every other: Journey {
    if other != journey { @surveys.get(other) == (old @surveys).get(other) }
  }

  claim @stops == old @stops, @split == old @split

  _ = @surveys.swap_remove(journey)
}

pub fn Route.mark_split(edit self, at: Size?) {
  claim fails == (at is some(stop) and not 0 < stop < @stops.size - 1)
  claim @split == if succeeds { at } else { old @split }
  claim @stops == old @stops, identical(@surveys, old @surveys)

  if at is some(stop) and not @can_split_at(stop) { fail Refusal.not_on_the_way }
  @split = at
}

pub fn Route.set_balancing(edit self, is_on: Bool) { @is_balancing = is_on }

pub fn Route.replace_stop(edit self, at: Size, take stop: Stop) {
  require at < @stops.size

  claim identical(@surveys, old @surveys), @stops.size == old @stops.size
  claim @stops[at] == stop, @split == old @split
  claim every other in 0..@stops.size { other == at or @stops[other] == (old @stops)[other] }

  @stops[at] = stop
}

pub fn Route.insert_stop(edit self, at: Size, take stop: Stop) {
  require at <= @stops.size

  claim @stops == (old @stops)[..at] + [stop] + (old @stops)[at..]
  claim match old @split {
    some(marked) => @split is some(moved) and moved == if marked < at { marked } else { marked + 1 }
    none => @split is none
  }

  // **Locks follow their stops.**
  claim every journey, riders in old @surveys {
    @surveys.get(journey.after_insertion(at)) == some(riders)
      and @stops[journey.after_insertion(at).from] == (old @stops)[journey.from]
      and @stops[journey.after_insertion(at).to] == (old @stops)[journey.to]
  }

  // **No other lock appears.** The new stop has none, and the rest were there before it came.
  claim every journey, riders in @surveys {
    journey.from != at
      and journey.to != at
      and (old @surveys).get(journey.after_removal(at)) == some(riders)
  }

  var surveys = Map<Journey, Count>()
  for journey, riders in @surveys { surveys[journey.after_insertion(at)] = riders }
  @stops.insert(at, stop)
  @surveys = surveys
  if @split is some(marked) and marked >= at { @split = marked + 1 }
}

pub fn Route.remove_stop(edit self, at: Size) {
  require at < @stops.size

  // **Deleting a stop never drops a lock.**
  claim fails == any journey, _ in old @surveys { journey.from == at or journey.to == at }
  claim if fails { identical(self, old self) }
  claim if succeeds {
    every journey, riders in old @surveys {
      @surveys.get(journey.after_removal(at)) == some(riders)
        and @stops[journey.after_removal(at).from] == (old @stops)[journey.from]
        and @stops[journey.after_removal(at).to] == (old @stops)[journey.to]
    }
  }

  // **No other lock appears,** and no other stop goes.
  claim if succeeds {
    every journey, riders in @surveys {
      (old @surveys).get(journey.after_insertion(at)) == some(riders)
    }
  }

  claim if succeeds { @stops == (old @stops)[..at] + (old @stops)[at + 1..] }

  // The mark stays with its stop, if that's still between two others.
  claim if succeeds {
    match old @split {
      some(marked) if 1 < marked and at < marked => @split is some(moved) and moved == marked - 1
      some(marked) if marked < at and marked < @stops.size - 1 => @split == old @split
      else => @split is none
    }
  }

  if @surveys.any((journey, _) => journey.from == at or journey.to == at) {
    fail Refusal.stop_surveyed
  }

  var surveys = Map<Journey, Count>()
  for journey, riders in @surveys { surveys[journey.after_removal(at)] = riders }
  old_split = @split.take()
  @stops.remove(at)
  @surveys = surveys

  // The mark goes if its stop does, or if that's now an end of the route.
  marked = old_split else return
  moved = if marked > at { marked - 1 } else { marked }
  if marked != at and @can_split_at(moved) { @split = moved }
}

// Locks and the split's mark go with their stops, which are known by their names.
pub fn Route.replace_stops(edit self, take stops: List<Stop>) {
  // **A new list is refused just when it has no place for a lock.**
  claim succeeds == every journey, _ in old @surveys { has_journey(old @stops, journey, stops) }
  claim if fails { identical(self, old self) }
  claim if succeeds { @stops == stops and has_split_of(self, old self) }

  // **No lock is lost, and none appears.**
  claim if succeeds {
    has_locks_of(self, old self) and has_locks_of(old self, self)
  }

  // **A recount of the same stops is always taken,** and moves no lock, even if names repeat.
  claim if has_same_names(old @stops, stops) {
    succeeds and @surveys == old @surveys and @split == old @split
  }

  places = matching.match_stops(@stops, stops)
  surveys = matching.move_locks(@surveys, places)
  old_split = @split.take()
  @stops = stops
  @surveys = surveys

  // The mark goes if its stop has no match, or if that's now an end of the route.
  marked = old_split else return
  if places[marked] is :found(moved) and @can_split_at(moved) { @split = moved }
}

pub fn Journey.after_insertion(self, at: Size) -> Journey {
  Journey {
    from: if @from >= at { @from + 1 } else { @from },
    to: if @to >= at { @to + 1 } else { @to },
  }
}

pub fn Journey.after_removal(self, at: Size) -> Journey {
  Journey {
    from: if @from > at { @from - 1 } else { @from },
    to: if @to > at { @to - 1 } else { @to },
  }
}

// Returns how many riders are aboard as the bus leaves each stop. A load is negative if more have
// been counted off than on.
pub fn Route.loads(self) -> List<Int> {
  claim result.size == @stops.size
  claim every at in 0..@stops.size {
    result[at] == @stops[..at + 1].sum(stop => stop.on) - @stops[..at + 1].sum(stop => stop.off)
  }

  var loads = List<Int>(), aboard = 0
  for stop in @stops {
    aboard += stop.on - stop.off
    loads.push(aboard)
  }

  loads
}
