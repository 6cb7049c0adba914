// What each edit changes, and what it leaves alone.
import ./fixtures { invented_route, route_of }
import ./keyboard { Step, backspace, down, escape, home, open, right }
import ./model { Input, check_against_model }

test "each key changes just what it should" (seed: u64, size: u8, steps: List<Step>) {
  check_against_model(invented_route(seed, size % 14, 20, 10), steps.map(step => Input.keys(step)))
}

test "Home goes to the boardings, even while there are no stops" {
  var desk = open(route_of([(0, 15)]))
  _ = desk.press("{right}d{home}u12\r")
  expect desk.state.study.route == route_of([(12, 15)])
}

test "renaming a stop keeps its counts, its locks and its mark" {
  var desk = open(route_of([(9, 0), (2, 4), (0, 7)], [(0, 1, 4)]))
  _ = desk.press("{down}mr{backspace}Ashram\r")
  renamed = desk.state.study.route
  expect renamed.stops[1] == Stop { name: "Ashram", on: 2, off: 4 }
  expect renamed.surveys == Map.of_pairs([(Journey { from: 0, to: 1 }, Count(4))])
    and renamed.split == 1
}

test "loading the example leaves balancing on" {
  var desk = open(Route.new())
  screen = desk.press("be")
  expect screen.contains("AIIMS") and screen.contains("Balancing is on, and changed nothing.")
}

fn surveys_by_name(typed: Route) -> List<(Text, Text, Int)> {
  // A rename adds to the end of a name, so the first letter still says which stop it is.
  initials = typed.stops.map(stop => "{stop.name.first_bytes(1)}")
  typed.surveys.map(
    (journey, riders) => (initials[journey.from], initials[journey.to], Int(riders))
  )
}

test "no key changes a lock, apart from unlocking it or undoing" (seed: u64, steps: List<Step>) {
  var desk = open(invented_route(seed, 5, 6, 25))
  for step in steps.first_items(40) {
    locked = surveys_by_name(desk.state.study.route)
    may_unlock = step is :undo or (step is :delete and desk.state.screen is :journeys)
    _ = desk.press(step.keys + escape)
    now = surveys_by_name(desk.state.study.route)
    expect may_unlock or locked.all(survey => now.has(survey))
  }
}
