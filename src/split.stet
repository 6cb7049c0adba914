// What would happen to riders if the route were run as two, which meet at one stop.
import ./counting { riding_past }
import ./journeys { Figure, JourneyTable }
import ./route { Count, Journey }

pub table Effect | verdict: Str | reason: Str {
  shorter_wait   | "Gain"       | "shorter wait"
  same_wait      | "Same"       | "same wait"
  longer_wait    | "Lose"       | "longer wait"
  changes_bus    | "Lose"       | "must change buses"
}

// One of the two new routes. `riders` get on and off within it. `service_change` is the percentage
// by which its buses come more often than today, to the nearest whole number.
pub data Half {
  first: Size,
  last: Size,
  riders: Int,
  peak: Int,
  effect: Effect,
  service_change: Int,
}

// These totals follow from the counts alone. Only who the riders are is estimated.
pub data Comparison { at: Size, riders: Int, changing: Int, before: Half, after: Half }

// Whether the half's peak is the most that the table has aboard on any of its links.
spec fn has_true_peak(half: Half, riders: [List<Count>]) -> Bool {
  require half.last <= riders.size, every row in riders { half.last <= row.size }

  (every link in half.first..half.last { riding_past(riders, link + 1, link + 1) <= half.peak })
    and any link in half.first..half.last { riding_past(riders, link + 1, link + 1) == half.peak }
}

// Whether `half` says what it would get if today's buses were shared with `other`, so that both are
// equally full at their busiest.
spec fn has_fair_share(half: Half, other: Half) -> Bool {
  (links, other_links) = (half.last - half.first, other.last - other.first)

  // Its buses would come `planned / today` times as often as they do.
  planned = half.peak * (links + other_links)
  today = half.peak * links + other.peak * other_links
  (half.effect is :shorter_wait) == (planned > today)
    and (half.effect is :same_wait) == (planned == today)
    and (half.effect is :longer_wait) == (planned < today)
    and if today == 0 {
      half.service_change == 0
    } else {
      -today <= 2 * (half.service_change * today - 100 * (planned - today)) <= today
    }
}

pub fn compare(accepted: JourneyTable, at: Size) -> Comparison {
  require accepted.route.can_split_at(at)

  // **Those who change buses are just those who ride through the stop.** The others ride wholly
  // before it or wholly after it, and every rider is counted once.
  claim result.changing == riding_past(accepted.riders, at, at + 1)
  claim result.before.riders == accepted.riders.sum(row => row[..at + 1].sum())
  claim result.after.riders == accepted.riders[at..].sum(row => row.sum())
  claim result.riders == accepted.riders.sum(row => row.sum())
  claim result.before.riders + result.changing + result.after.riders == result.riders

  // **Buses don't come from nowhere.** One half gains just when the other loses.
  claim (result.before.effect is :shorter_wait) == (result.after.effect is :longer_wait)
  claim (result.before.effect is :longer_wait) == (result.after.effect is :shorter_wait)

  // The halves meet at the stop, and each has its own peak and its share of the buses.
  claim result.at == at, result.before.first == 0, result.before.last == at
  claim result.after.first == at, result.after.last == accepted.riders.size - 1
  claim has_true_peak(result.before, accepted.riders), has_true_peak(result.after, accepted.riders)
  claim has_fair_share(result.before, result.after), has_fair_share(result.after, result.before)

  // **The most crowded link never loses buses.**
  claim every half in [result.before, result.after] {
    if half.peak == result.peak() { half.effect is not :longer_wait and half.service_change >= 0 }
  }

  stops = accepted.route.stops
  proof counting.riding_past_by_counts(accepted.route, accepted.riders, at, at + 1)
  proof counting.columns_add_up(accepted.route, accepted.riders, at + 1)

  // The second half's riders, and then everyone, are the boardings of whole rows.
  proof counting.rows_add_up(accepted.route, accepted.riders, at, stops.size)
  proof counting.rows_add_up(accepted.route, accepted.riders, 0, stops.size)

  last = stops.size - 1
  loads = accepted.route.loads()
  prove every link in 0..last {
    loads[link] == riding_past(accepted.riders, link + 1, link + 1)
  } by {
    counting.riding_past_by_counts(accepted.route, accepted.riders, link + 1, link + 1)
  }

  peak_before = loads[..at].max() else panic("there's a link before the split")
  peak_after = loads[at..last].max() else panic("there's a link after the split")

  // Each half's buses come in proportion to its peak load, and take the same time on every link.
  // Between them they use the buses that run the whole route today.
  demand = peak_before * at + peak_after * (last - at)

  // Whoever has got off by the split stop rode only before it, and whoever gets on from there rides
  // only after it.
  off_before = stops[..=at].sum(stop => stop.off)
  Comparison {
    at,
    riders: stops.sum(stop => stop.on),
    changing: stops[..at].sum(stop => stop.on) - off_before,
    before: Half {
      first: 0,
      last: at,
      riders: off_before,
      peak: peak_before,
      effect: wait_effect(peak_before, peak_after),
      service_change: percent_change(peak_before * last, demand),
    },
    after: Half {
      first: at,
      last,
      riders: stops[at..].sum(stop => stop.on),
      peak: peak_after,
      effect: wait_effect(peak_after, peak_before),
      service_change: percent_change(peak_after * last, demand),
    },
  }
}

// Buses move from the quieter half to the busier one.
fn wait_effect(peak: Int, other_peak: Int) -> Effect {
  if peak > other_peak {
    :shorter_wait
  } else if peak < other_peak {
    :longer_wait
  } else {
    :same_wait
  }
}

// With no riders at all, nothing changes.
fn percent_change(new: Int, today: Int) -> Int {
  if today == 0 { return 0 }
  (new - today).mul_div(100, today, :half_even) else panic("it's at most 100 for each stop")
}

// The highest load on the route as it is today.
pub fn Comparison.peak(self) -> Int { max(@before.peak, @after.peak) }

pub fn Comparison.effect_on(self, journey: Journey) -> Effect {
  // **A journey fares as the half that it stays in does,** and changes buses if it's in neither.
  claim if journey.from < journey.to <= @at { result == @before.effect }
  claim if @at <= journey.from < journey.to { result == @after.effect }
  claim if journey.from < @at < journey.to { result is :changes_bus }

  if journey.passes(@at) {
    :changes_bus
  } else if journey.from < @at {
    @before.effect
  } else {
    @after.effect
  }
}

// Returns how many riders the split affects in this way.
pub fn Comparison.riders_with(self, effect: Effect) -> Int {
  if effect is :changes_bus { return @changing }
  [@before, @after].sum(half => if half.effect == effect { half.riders } else { 0 })
}

pub fn Half.service_text(self) -> Text {
  // **A half that anyone rides is never said to lose all its buses.**
  claim if @peak > 0 and result.strip_suffix("% fewer")?.to_int() is some(lost) { lost < 100 }

  amount = if @service_change == 0 { "under 1" } else { "{@service_change.abs()}" }
  match @effect {
    :shorter_wait => "{amount}% more"
    :longer_wait if @peak > 0 and @service_change.abs() > 99 => "over 99% fewer"
    :longer_wait => "{amount}% fewer"
    :same_wait | :changes_bus => "as today"
  }
}

// The riders who would change buses, by how they're known, and their journeys, busiest first.
pub data BrokenJourneys {
  surveyed: Int = 0,
  estimated: Int = 0,
  journeys: List<(Journey, Figure)> = [],
}

pub fn broken_journeys(accepted: JourneyTable, at: Size) -> BrokenJourneys {
  require accepted.route.can_split_at(at)

  // Each journey that's listed rides through the stop, and has its own figure.
  claim every (journey, figure) in result.journeys {
    journey.from < at < journey.to < accepted.route.stops.size
      and figure == accepted.figure(journey)
  }

  var broken = BrokenJourneys {}
  for from in 0..at {
    for to in at + 1..accepted.route.stops.size {
      journey = Journey { from, to }
      figure = accepted.figure(journey)
      match figure {
        :surveyed(riders) => broken.surveyed += riders
        :estimated(riders) => broken.estimated += riders
      }

      if figure.riders() > 0 { broken.journeys.push((journey, figure)) }
    }
  }

  broken.journeys.sort_by_int(((_, figure)) => -figure.riders())
  broken
}
