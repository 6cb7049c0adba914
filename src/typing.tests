// Types numbers at the interface as one would in a spreadsheet, with other keys than Enter after
// them.
import ./fixtures { plain_counts, plain_route, route_of }
import ./keyboard {
  ctrl_up, down, escape, open, page_down, page_up, paste, right, shift_down, shift_tab, up,
}

test "each prompt says which stop or journey it's about" {
  var desk = open(plain_route())
  _ = desk.press(down + right)
  for (keys, question) in [
    ("\r", "Got off at stop 2:"),
    ("a", "Name of the new stop 3:"),
    ("i", "Name of the new stop 2:"),
    ("r", "Name of stop 2: AIIMS"),
    ("\t{right}\r", "Riders surveyed from stop 1 to stop 3:"),
  ] {
    expect desk.press(keys).lines().has(question)
    expect not desk.press(escape).contains(question)
  }

  expect desk.state.study.route == plain_route()
}

test "Tab enters a count, and goes on to the next" {
  var desk = open(route_of(plain_counts))
  _ = desk.press("55\t0\t30\t25\r")
  expect desk.state.study.route == route_of([(55, 0), (30, 25), (20, 30), (0, 50)])
  expect desk.state.screen is :counts and desk.state.study.route.loads()[..3] == [55, 60, 50]
}

test "Down enters a count, as an edit of its own, and goes to the one below" {
  var desk = open(route_of(plain_counts))
  _ = desk.press("60{down}20\r")
  expect desk.state.study.route == route_of([(60, 0), (20, 20), (20, 30), (0, 50)])
  _ = desk.press("u")
  expect desk.state.study.route == route_of([(60, 0), (30, 20), (20, 30), (0, 50)])
}

test "Up enters a count, and goes to the one above" {
  var desk = open(plain_route())
  _ = desk.press("{down}{down}{right}28{up}22\r")
  typed = desk.state.study.route
  expect typed.stops.map(stop => stop.off) == [0, 22, 28, 50] and typed.loads()[..3] == [50, 58, 50]
}

test "Up or Down with Shift or Ctrl does nothing, so the number goes on" {
  var desk = open(route_of(plain_counts))
  _ = desk.press("5{shift_down}{ctrl_up}5\r")
  expect desk.state.study.route == route_of([(55, 0), (30, 20), (20, 30), (0, 50)])
}

test "Tab refuses what isn't a number, and leaves it in the prompt" {
  var desk = open(route_of(plain_counts))
  expect desk.press("5x\t").contains("Type a whole number")
  expect desk.state.prompt?.answer == "5x" and desk.state.study.route == route_of(plain_counts)
}

test "Tab locks a survey, and goes on to the journey on its right" {
  var desk = open(route_of(plain_counts))
  expect desk.press("\t20\t12\r").contains("1 A 50 [20] [12] ~18\n2 B 30 ~18 ~12\n")
}

test "Tab stays on the last journey of a row, so the next number meets its lock" {
  var desk = open(plain_route())
  expect desk.press("\t{right}{right}15\t9")
    .contains("That journey is locked. Unlock it before you enter another figure.")
  expect desk.highlights() == ["[15]"] and desk.state.study.route == plain_route([(0, 3, 15)])
}

const moving_keys: [Str; 6] = ["\t", up, down, shift_tab, page_up, page_down]

test "from any cell, two numbers with moving keys between them are never saved as one" {
  place = each("", "\t") + down.repeat(each(0..4)) + right.repeat(each(0..3))
  for first in moving_keys {
    for second in ["", "\t", up, down] {
      var desk = open(route_of(plain_counts))
      _ = desk.press("{place}61{first}{second}72\r")
      typed = desk.state.study.route
      figures = typed.stops.flat_map(stop => [stop.on, stop.off]) + typed.surveys.values()
      expect figures.all(figure => figure is 0 | 20 | 30 | 50 | 61 | 72)
      expect figures.has(61) or figures.has(72)
    }
  }
}

test "a moving key refuses just as Enter does, and nothing moves" {
  answer = each("", "5x", "-3", "1000000000", paste("50\t20"))
  keys = "{each("", "\t")}{down}\r{answer}"
  var desk = open(route_of(plain_counts)), entered = open(route_of(plain_counts))
  screen = desk.press(keys + each(moving_keys))
  expect screen == entered.press("{keys}\r") and screen.contains("Type a whole number")
  expect desk.highlights() == entered.highlights() and desk.state.prompt == entered.state.prompt
  expect desk.state.study.route == route_of(plain_counts)
}

test "a moving key does nothing while a name is being typed" {
  keys = "{down}{each("a", "i", "r")}12"
  var desk = open(route_of(plain_counts)), unmoved = open(route_of(plain_counts))
  expect desk.press(keys + each(moving_keys)) == unmoved.press(keys)
  expect desk.press("3\r") == unmoved.press("3\r")
}
