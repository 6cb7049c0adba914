import ./fixtures { named_surveys, route_of }

// Each letter is a stop's name.
fn stops_named(letters: Str) -> List<Stop> {
  letters.char_list().map(letter => Stop { name: "{letter}", on: 1, off: 2 })
}

test "surveys and the split keep to their stops in a new list" {
  var current = route_of(List.filled(5, (0, 0)), [(0, 1, 4), (1, 3, 0)])
  current.mark_split(1)
  letters = each("ABCDE", "ABD", "XAYBZD", "ECABD")
  current.replace_stops(stops_named(letters))
  expect current.stops == stops_named(letters) and named_surveys(current) == ["AB 4", "BD 0"]
  expect current.split == letters.find('B')
}

test "a new list clears the split if it leaves that stop out, or has it at an end" {
  var current = route_of(List.filled(3, (0, 0)))
  current.mark_split(1)
  current.replace_stops(stops_named(each("AXC", "AbC", "BAC", "ACB", "B", "BBC")))
  expect current.split is none
}

test "stops that share a name are matched in order" {
  var current = Route.new()
  current.replace_stops(stops_named("ABABA"))
  current.lock(Journey { from: 0, to: 2 }, 1)
  current.lock(Journey { from: 2, to: 3 }, 2)
  current.mark_split(3)
  current.replace_stops(stops_named("BAXAABY"))
  expect current.split == 5
    and current.surveys == Map.of_pairs([
      (Journey { from: 1, to: 3 }, Count(1)),
      (Journey { from: 3, to: 5 }, Count(2)),
    ])

  expect current.replace_stops(stops_named(each("BAAA", "BAAABB"))) fails :visits_changed(_, 5)
}

test "a refusal names the end whose visits changed, unless the other has gone altogether" {
  var current = route_of(List.filled(2, (0, 0)), [(0, 1, 4)])
  expect current.replace_stops(stops_named("AAB")) fails :visits_changed(_, 0)
  expect current.replace_stops(stops_named(each("ABB", "BBA"))) fails :visits_changed(_, 1)
  expect current.replace_stops(stops_named("AA")) fails :left_out(_, 1)
  expect current.replace_stops(stops_named("BB")) fails :left_out(_, 0)
}

// The bits of `names` say which visits are to A and which to B, and those of `kept` which are
// listed. A visit's boardings are its number, so a test can tell it from others of that name.
fn numbered_visits(names: Size, kept: Size) -> List<Stop> {
  all = List.filled_by(5, at => Stop { name: ["A", "B"][names / 2.pow(at) % 2], on: Count(at) })
  all.filter(stop => kept / 2.pow(stop.on) % 2 == 1)
}

fn surveyed_visits(current: Route) -> List<(Stop, Stop)> {
  current.surveys.map((journey, _) => (current.stops[journey.from], current.stops[journey.to]))
}

test "whichever visits a new list drops, or whichever it adds, no lock or mark goes to another" {
  for names in 0..32 {
    for kept in 0..32 {
      (all, fewer) = (numbered_visits(names, 31), numbered_visits(names, kept))
      check_visits_stay(all, fewer)
      check_visits_stay(fewer, all)
    }
  }
}

fn check_visits_stay(stops: List<Stop>, new_stops: List<Stop>) {
  var plain = Route.new()
  plain.replace_stops(stops)
  for to in 1..stops.size {
    for from in 0..to {
      var locked = copy plain
      locked.lock(Journey { from, to }, 1)
      locked.replace_stops(new_stops) catch _ {}
      expect surveyed_visits(locked) == [(stops[from], stops[to])]
    }
  }

  for at in 1..stops.size - 1 {
    var marked = copy plain
    marked.mark_split(at)
    marked.replace_stops(new_stops)
    expect if marked.split is some(moved) { marked.stops[moved] == stops[at] }
  }
}

test "a new list that has no place for a lock changes nothing" {
  var current = route_of(List.filled(4, (0, 0)), [(0, 1, 4), (1, 3, 0)])
  current.mark_split(2)
  before = current
  expect current.replace_stops(stops_named("BCD")) fails :left_out(Journey { from: 0, to: 1 }, 0)
  expect current.replace_stops(stops_named("ABCd")) fails :left_out(Journey { from: 1, to: 3 }, 3)
  expect current.replace_stops(stops_named("ADCB")) fails :reversed(Journey { from: 1, to: 3 })
  expect current == before
}
