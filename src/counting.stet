// Proofs that the counts alone say how many riders pass each place, whichever table fits them.
import ./journeys { fits }
import ./route { Count, Route, Stop }

// The riders in a table who get on before the stop `on_before`, and off at `off_from` or later.
pub spec fn riding_past(riders: [List<Count>], on_before: Int, off_from: Int) -> Int {
  require 0 <= on_before <= riders.size, every row in riders { 0 <= off_from <= row.size }

  riders[..on_before].sum(row => row[off_from..].sum())
}

pub proof fn riding_past_by_counts(
  route: Route,
  riders: [List<Count>],
  on_before: Int,
  off_from: Int,
) {
  require fits(route, riders), 0 <= on_before <= riders.size, 0 <= off_from <= riders.size
  require off_from <= on_before + 1

  claim riding_past(riders, on_before, off_from)
    == route.stops[..on_before].sum(stop => stop.on) - route.stops[..off_from].sum(stop => stop.off)
  claim riding_past(riders, on_before, off_from) >= 0

  // Take those who got on early, less those of them who got off early. That's everyone who got off
  // early.
  rows_add_up(route, riders, 0, on_before)
  columns_add_up(route, riders, off_from)
  rows_cut_in_two(riders[..on_before], off_from)
  later_rows_are_empty(route, riders, on_before, off_from)
}

pub proof fn rows_add_up(route: Route, riders: [List<Count>], first: Int, end: Int) {
  require fits(route, riders), 0 <= first <= end <= riders.size

  claim riders[first..end].sum(row => row.sum()) == route.stops[first..end].sum(stop => stop.on)

  if end > first { rows_add_up(route, riders, first, end - 1) }
}

pub proof fn columns_add_up(route: Route, riders: [List<Count>], end: Int) {
  require fits(route, riders), 0 <= end <= riders.size

  claim riders.sum(row => row[..end].sum()) == route.stops[..end].sum(stop => stop.off)

  if end > 0 { columns_add_up(route, riders, end - 1) }
}

proof fn rows_cut_in_two(rows: [List<Count>], cut: Int) {
  require every row in rows { 0 <= cut <= row.size }

  claim rows.sum(row => row.sum())
    == rows.sum(row => row[..cut].sum()) + rows.sum(row => row[cut..].sum())

  if rows.size > 0 { rows_cut_in_two(rows[..rows.size - 1], cut) }
}

// Nobody who gets on at `first` or later has got off before `end`.
proof fn later_rows_are_empty(route: Route, riders: [List<Count>], first: Int, end: Int) {
  require fits(route, riders), 0 <= first <= riders.size, 0 <= end <= riders.size, end <= first + 1

  claim riders[first..].sum(row => row[..end].sum()) == 0
}

// **The load that's shown is the table's.** It's the riders whose journeys use that link.
pub proof fn load_is_riders_aboard(route: Route, riders: [List<Count>], at: Size) {
  require fits(route, riders), at < riders.size

  claim route.loads()[at] == riding_past(riders, at + 1, at + 1)

  riding_past_by_counts(route, riders, at + 1, at + 1)
}

// By each stop no more have got off than got on before it, and in the end everyone has.
pub spec fn counts_agree(stops: [Stop]) -> Bool {
  stops.sum(stop => stop.on) == stops.sum(stop => stop.off) and every at in 0..stops.size {
    stops[..at + 1].sum(stop => stop.off) <= stops[..at].sum(stop => stop.on)
  }
}

// **Counts that disagree have no table,** so reporting them is never a false alarm.
pub proof fn only_agreeing_counts_fit(route: Route, riders: [List<Count>]) {
  require fits(route, riders)

  claim counts_agree(route.stops)

  riding_past_by_counts(route, riders, riders.size, riders.size)
  prove every at in 0..riders.size {
    route.stops[..at + 1].sum(stop => stop.off) <= route.stops[..at].sum(stop => stop.on)
  } by {
    riding_past_by_counts(route, riders, at, at + 1)
  }
}
