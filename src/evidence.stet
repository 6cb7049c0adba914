// What it takes for a report of a conflict to be true, and the proof that no table fits if it is.
import ./conflict { Conflict, Stranded }
import ./counting
import ./journeys { fits }
import ./route { Count, Journey, Route }

pub spec fn is_locked(route: Route, from: Int, to: Int) -> Bool {
  0 <= from < to < route.stops.size and route.surveys.has(Journey { from, to })
}

// A journey's surveyed riders, which are 0 if it isn't locked.
pub spec fn locked(route: Route, from: Int, to: Int) -> Int {
  if is_locked(route, from, to) { route.surveys[Journey { from, to }] } else { 0 }
}

pub spec fn locked_from(route: Route, from: Int) -> Int {
  range_list(0, route.stops.size).sum(to => locked(route, from, to))
}

pub spec fn locked_to(route: Route, to: Int) -> Int {
  range_list(0, route.stops.size).sum(from => locked(route, from, to))
}

// Those who got on at a stop, and aren't in any survey.
pub spec fn other_on(route: Route, at: Int) -> Int {
  if 0 <= at < route.stops.size { route.stops[at].on - locked_from(route, at) } else { 0 }
}

// The same, for those who got off.
pub spec fn other_off(route: Route, at: Int) -> Int {
  if 0 <= at < route.stops.size { route.stops[at].off - locked_to(route, at) } else { 0 }
}

// Whether the numbers in the report are the route's, and they do disagree.
pub spec fn is_true(report: Conflict, route: Route) -> Bool {
  (stops, n) = (route.stops, route.stops.size)
  match report {
    :off_before_on(at, aboard) => at < n
      and aboard == stops[..at].sum(stop => stop.on) - stops[..at].sum(stop => stop.off)
      and stops[at].off > aboard
    :on_at_last_stop(at) => at == n - 1 and stops[at].on > 0
    :totals_differ(on, off) =>
      on == stops.sum(stop => stop.on) and off == stops.sum(stop => stop.off) and on != off
    :surveys_exceed_on(at, surveyed) =>
      at < n and surveyed == locked_from(route, at) and surveyed > stops[at].on
    :surveys_exceed_off(at, surveyed) =>
      at < n and surveyed == locked_to(route, at) and surveyed > stops[at].off
    :stranded(stranded) => describes(stranded, route) and stranded.riders > stranded.room
  }
}

// Whether the totals are those of the stops that are listed, and no exit within reach is left out.
pub spec fn describes(stranded: Stranded, route: Route) -> Bool {
  n = route.stops.size
  stranded.riders == stranded.origins.sum(at => other_on(route, at))
    and stranded.room == stranded.exits.sum(at => other_off(route, at))
    and are_positions(stranded.origins, n)
    and are_positions(stranded.exits, n)
    and every to in 0..n {
      stranded.exits.has(to)
        == (other_off(route, to) > 0
          and any from in stranded.origins { from < to and not is_locked(route, from, to) })
    }
}

// Whether these are in order, with none twice, and all before `end`.
spec fn are_positions(listed: [Size], end: Int) -> Bool {
  (every at in listed { at < end }) and every i in 0..listed.size {
    every j in 0..i { listed[j] < listed[i] }
  }
}

// **A true report is never a false alarm.** No table fits the route.
pub proof fn rules_out_every_table(report: Conflict, route: Route, riders: [List<Count>]) {
  require is_true(report, route)

  claim not fits(route, riders)

  if not fits(route, riders) { return }
  match report {
    :off_before_on(_, _) | :totals_differ(_, _) => counting.only_agreeing_counts_fit(route, riders)
    :on_at_last_stop(_) => {}  // The last stop's row is all zeros.
    :surveys_exceed_on(at, _) => others_in_row(route, riders, at)
    :surveys_exceed_off(at, _) => others_in_column(route, riders, at)
    :stranded(stranded) => exits_have_room(stranded, route, riders)
  }
}

// A table's riders on a journey who aren't in a survey.
spec fn others(route: Route, riders: [List<Count>], from: Int, to: Int) -> Int {
  claim result >= 0

  if 0 <= from < riders.size and 0 <= to < riders[from].size and not is_locked(route, from, to) {
    riders[from][to]
  } else {
    0
  }
}

proof fn others_in_row(route: Route, riders: [List<Count>], from: Int) {
  require fits(route, riders), 0 <= from < riders.size

  claim other_on(route, from)
    == range_list(0, riders.size).sum(to => others(route, riders, from, to))
  claim other_on(route, from) >= 0

  row_so_far(route, riders, from, riders.size)
}

proof fn row_so_far(route: Route, riders: [List<Count>], from: Int, end: Int) {
  require fits(route, riders), 0 <= from < riders.size, 0 <= end <= riders.size

  claim riders[from][..end].sum()
    == range_list(0, end).sum(to => locked(route, from, to))
      + range_list(0, end).sum(to => others(route, riders, from, to))

  if end > 0 { row_so_far(route, riders, from, end - 1) }
}

proof fn others_in_column(route: Route, riders: [List<Count>], to: Int) {
  require fits(route, riders), 0 <= to < riders.size

  claim other_off(route, to)
    == range_list(0, riders.size).sum(from => others(route, riders, from, to))
  claim other_off(route, to) >= 0
}

// In a table that fits, the origins' other riders all get off at the exits, so there's room for
// them.
proof fn exits_have_room(stranded: Stranded, route: Route, riders: [List<Count>]) {
  require fits(route, riders), describes(stranded, route)

  claim stranded.riders <= stranded.room

  (origins, exits, n) = (stranded.origins, stranded.exits, riders.size)

  // Each origin's riders are all in the exits' columns.
  prove every from in origins {
    other_on(route, from) == exits.sum(to => others(route, riders, from, to))
  } by {
    others_in_row(route, riders, from)
    prove every to in 0..n { exits.has(to) or others(route, riders, from, to) == 0 } by {
      others_in_column(route, riders, to)
      some_of_all([from], n, each => others(route, riders, each, to))
    }

    some_of_all(exits, n, to => others(route, riders, from, to))
  }

  // Each exit has room for at least those who come from the origins.
  prove every to in exits {
    origins.sum(from => others(route, riders, from, to)) <= other_off(route, to)
  } by {
    some_of_all(origins, n, from => others(route, riders, from, to))
  }

  sum_by_rows_or_columns(
    origins,
    exits,
    (from, to) => others(route, riders, from, to),
    from => other_on(route, from),
    to => origins.sum(from => others(route, riders, from, to)),
  )
}

// A sum over some positions is at most the sum over all of them, and equals it if the rest add
// nothing.
proof fn some_of_all(listed: [Size], end: Int, amount: fn(Int) -> Int) {
  require are_positions(listed, end), every at in 0..end { amount(at) >= 0 }
  decreases end

  claim listed.sum(at => amount(at)) <= range_list(0, end).sum(amount)
  claim if (every at in 0..end {
    amount(at) == 0 or any each in listed { each == at }
  }) {
    listed.sum(at => amount(at)) == range_list(0, end).sum(amount)
  }

  if end <= 0 { return }
  if listed.last() is some(last) and last == end - 1 {
    some_of_all(listed[..listed.size - 1], end - 1, amount)
  } else {
    some_of_all(listed, end - 1, amount)
  }
}
