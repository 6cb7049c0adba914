// Changes counts that don't agree into counts that a table fits. Boardings come from tickets, so
// it's mostly the exits that give way.
import ./evidence { is_locked, locked_from }
import ./reconcile { surveyed_at }
import ./route { Count, Journey, Route, Side, Stop, max_count }
import ./sharing { Group }

// The balanced count that would be above `max_count`.
pub data TooLarge { stop: Size, side: Side }

pub fn TooLarge.explain(self, typed: Route) -> Text {
  counts: Str = if @side is :on { "boardings" } else { "exits" }
  "the balanced {counts} at {typed.label(@stop)} would be too large"
}

// Boardings stand, unless the surveys have more or the others would have nowhere to go.
pub spec fn balanced_on(typed: Route, at: Size) -> Int {
  require at < typed.stops.size

  if (any to in at + 1..typed.stops.size { not is_locked(typed, at, to) }) {
    max(typed.stops[at].on, locked_from(typed, at))
  } else {
    locked_from(typed, at)
  }
}

// Whether the routes only differ in their counts, and the first has the balanced boardings.
pub spec fn is_balanced(balanced: Route, typed: Route) -> Bool {
  balanced.stops.size == typed.stops.size
    and identical(balanced.surveys, typed.surveys)
    and balanced.split == typed.split
    and every at in 0..typed.stops.size {
      balanced.stops[at].name == typed.stops[at].name
        and balanced.stops[at].on == balanced_on(typed, at)
    }
}

// Returns a copy of the route with balanced counts, or fails with TooLarge.
pub fn balance(typed: Route) -> Route {
  // **Balancing changes nothing but counts,** and boardings only where it has to.
  claim if succeeds { is_balanced(result, typed) }
  claim if fails count {
    count.stop < typed.stops.size
      and (count.side is :off or balanced_on(typed, count.stop) > max_count)
  }

  n = typed.stops.size
  var balanced = copy typed, surveyed_exits = List<Int>()
  var others = Group { on: [], weights: [], journeys: [] }
  for at, stop in typed.stops {
    invariant every done in 0..at {
      balanced.stops[done].name == typed.stops[done].name
        and balanced.stops[done].on == balanced_on(typed, done)
    }

    (surveyed_on, surveyed_off) = surveyed_at(typed, at)
    onward = unlocked_from(typed, at)
    other_on = if onward.is_empty() { 0 } else { max(stop.on - surveyed_on, 0) }
    on = Count.of(surveyed_on + other_on) else fail TooLarge { stop: at, side: :on }
    balanced.replace_stop(at, Stop { ..stop, on })
    surveyed_exits.push(surveyed_off)
    others.on.push(other_on)
    others.weights.push(max(stop.off - surveyed_off, 0))
    others.journeys.extend(onward)
  }

  shares = sharing.share_exits(others, surveyed_exits.map(surveyed => max_count - surveyed))
  for at in 0..n {
    invariant is_balanced(balanced, typed)

    off = Count.of(surveyed_exits[at] + shares[at]) else fail TooLarge { stop: at, side: :off }
    balanced.replace_stop(at, Stop { ..balanced.stops[at], off })
  }

  balanced
}

fn unlocked_from(typed: Route, from: Size) -> List<Journey> {
  claim result.is_empty() == every to in from + 1..typed.stops.size { is_locked(typed, from, to) }

  var unlocked = List<Journey>()
  for to in from + 1..typed.stops.size {
    journey = Journey { from, to }
    if not typed.surveys.has(journey) { unlocked.push(journey) }
  }

  unlocked
}
