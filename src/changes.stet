// How far balancing has moved the counts from what was typed.
import ./route { Route }

// A count or a total, as it was typed and as it's used.
pub data Reading { typed: Int, in_use: Int }

pub fn Reading.is_changed(self) -> Bool { @in_use != @typed }

pub fn Reading.text(self) -> Text {
  // **A changed count never looks like a typed one,** even without color.
  claim if @in_use == @typed {
    result.to_int() == some(@typed)
  } else {
    result.strip_prefix("*")?.to_int() == some(@in_use)
  }

  if @is_changed() { "*{@in_use}" } else { "{@typed}" }
}

pub const large_warning = "Large adjustment: check the counts"

// `passengers` is the sum of every difference, up or down.
pub data Changes { passengers: Int, is_large: Bool }

pub fn between(typed: Route, balanced: Route) -> Changes {
  require typed.stops.size == balanced.stops.size

  // **Changes never cancel out,** so it's only said that nothing changed if nothing did.
  claim (result.passengers == 0) == every at, stop in typed.stops {
    stop.on == balanced.stops[at].on and stop.off == balanced.stops[at].off
  }

  claim result.passengers == range_list(0, typed.stops.size).sum(at => {
    (balanced.stops[at].on - typed.stops[at].on).abs()
      + (balanced.stops[at].off - typed.stops[at].off).abs()
  })

  claim result.is_large == (10 * result.passengers > typed.stops.sum(stop => stop.on))

  var passengers = 0
  for at, stop in typed.stops {
    passengers += (balanced.stops[at].on - stop.on).abs()
      + (balanced.stops[at].off - stop.off).abs()
  }

  Changes { passengers, is_large: passengers > typed.stops.sum(stop => stop.on) / 10 }
}

pub fn Changes.explain(self) -> Text {
  if @passengers == 0 { return "Balancing is on, and changed nothing." }
  noun: Str = if @passengers == 1 { "passenger" } else { "passengers" }
  "Balancing is on, and changed the counts by {@passengers} {noun}."
}

// What the table can be said to match, since that needn't be what was typed.
pub fn matched_counts(typed: Route) -> Str {
  if typed.is_balancing { "every balanced count" } else { "every count" }
}
