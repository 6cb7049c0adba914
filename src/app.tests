// What each edit changes, and what it leaves alone.
import ./fixtures { invented_route, route_of }
import ./keyboard { Step, backspace, down, home, open, right }
import ./model { Input, Line, check_against_model }

test "each key changes just what it should" (seed: u64, size: u8, steps: List<Step>) {
  check_against_model(invented_route(seed, size % 14, 20, 10), steps.map(step => Input.keys(step)))
}

test "each paste changes just what it should, whatever is typed around it" (
  seed: u64,
  size: u8,
  rounds: List<(List<Step>, List<Line>)>,
) {
  var inputs = List<Input>()
  for (steps, lines) in rounds {
    inputs.extend(steps.first_items(6).map(step => Input.keys(step)))
    inputs.push(:paste(lines.first_items(10)))
  }

  check_against_model(invented_route(seed, size % 4, 20, 30), inputs)
}

// The bits of `code` say which lines are named A, and which B.
fn ring_sheet(size: Size, code: Size) -> List<Line> {
  List.filled_by(size, at => Line { letter: code / 2.pow(at) % 2, on: u8(at), off: 1 })
}

test "every short sheet of two names moves a lock and the split as it should, or is refused" {
  var original = Route.new()
  original.replace_stops(["A", "B", "A", "B"].map(name => Stop { name })[..])
  from = each(0..3)
  original.lock(Journey { from, to: each(from + 1..4) }, 1)
  original.mark_split(each(1, 2))
  size = each(1..=5)
  check_against_model(original, [:paste(ring_sheet(size, each(0..2.pow(size)))), :keys(:undo)])
}

test "Home goes to the boardings, even while there are no stops" {
  var desk = open(route_of([(0, 15)]))
  _ = desk.press("{right}d{home}u12\r")
  expect desk.state.study.route == route_of([(12, 15)])
}

test "renaming a stop keeps its counts, its locks and its mark" {
  var desk = open(route_of([(9, 0), (2, 4), (0, 7)], [(0, 1, 4)]))
  _ = desk.press("{down}mr{backspace}Ashram\r")
  renamed = desk.state.study.route
  expect renamed.stops[1] == Stop { name: "Ashram", on: 2, off: 4 }
  expect renamed.surveys == Map.of_pairs([(Journey { from: 0, to: 1 }, Count(4))])
    and renamed.split == 1
}

test "loading the example leaves balancing on" {
  var desk = open(Route.new())
  screen = desk.press("be")
  expect screen.contains("AIIMS") and screen.contains("Balancing is on, and changed nothing.")
}
