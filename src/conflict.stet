// The reasons that no table can fit a route, in words that say which numbers to look at.
import ./route { Route }

pub type Conflict =
  | off_before_on(stop: Size, aboard: Int)
  | on_at_last_stop(stop: Size)
  | totals_differ(on: Int, off: Int)
  | surveys_exceed_on(stop: Size, surveyed: Int)
  | surveys_exceed_off(stop: Size, surveyed: Int)
  | stranded(Stranded)

// Leaving out surveyed riders, `riders` get on at `origins`. The only stops that they can reach by
// an unlocked journey, and where anyone is left to get off, are `exits`, which have `room` for
// fewer.
pub data Stranded { origins: List<Size>, riders: Int, exits: List<Size>, room: Int }

// Returns whether this stop's boarding count is one of the numbers that disagree.
pub fn Conflict.involves_on(self, at: Size) -> Bool {
  match self {
    :on_at_last_stop(stop) | :surveys_exceed_on(stop, _) => stop == at
    :stranded(stranded) => stranded.origins.has(at)
    :off_before_on(_, _) | :totals_differ(_, _) | :surveys_exceed_off(_, _) => false
  }
}

// The same, for its exit count.
pub fn Conflict.involves_off(self, at: Size) -> Bool {
  match self {
    :off_before_on(stop, _) | :surveys_exceed_off(stop, _) => stop == at
    :stranded(stranded) => stranded.exits.has(at)
    :on_at_last_stop(_) | :totals_differ(_, _) | :surveys_exceed_on(_, _) => false
  }
}

pub fn Conflict.explain(self, typed: Route) -> Text {
  stops = typed.stops
  match self {
    :off_before_on(at, aboard) =>
      "{stops[at].off} got off at {typed.label(at)}, but the bus arrived with {aboard}."
    :on_at_last_stop(at) => "{stops[at].on} got on at {typed.label(at)}, which is the last stop."
    :totals_differ(on, off) => "In all, {on} got on but {off} got off."
    :surveys_exceed_on(at, surveyed) =>
      "Locked journeys from {typed.label(at)} add up to {surveyed}, but {stops[at].on} got on."
    :surveys_exceed_off(at, surveyed) =>
      "Locked journeys to {typed.label(at)} add up to {surveyed}, but {stops[at].off} got off."
    :stranded(stranded) => stranded.explain()
  }
}

fn Stranded.explain(self) -> Text {
  room = if @exits.is_empty() { "none" } else { "only {@room}, at {stop_numbers(@exits)}" }
  "Surveys aside, {@riders} got on at {stop_numbers(@origins)}, but the unlocked journeys from "
    + "there have exits for {room}."
}

// Returns text such as "stops 1-3, 7", for positions that are in order.
fn stop_numbers(positions: [Size]) -> Text {
  var runs = List<(Size, Size)>()
  for at in positions {
    if edit runs.last() is some(run) and run.1 + 1 == at { run.1 = at } else { runs.push((at, at)) }
  }

  numbers = runs.map(((first, last)) => {
    if first == last { "{first + 1}" } else { "{first + 1}-{last + 1}" }
  })

  "{if positions.size == 1 { "stop" } else { "stops" }} {numbers.join(", ")}"
}

expect stop_numbers([4]) == "stop 5" and stop_numbers([0, 1, 2, 6]) == "stops 1-3, 7"
