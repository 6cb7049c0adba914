// Typing at a prompt: what's taken or refused, and the keys that end a number.
import ./fixtures { invented_route, plain_counts, plain_route, route_of }
import ./keyboard {
  Step, backspace, ctrl_up, down, escape, open, page_down, page_up, paste, right, shift_down,
  shift_tab, up,
}
import ./model { Ending, Input, check_against_model }
import ./route { Count, Route }

test "each prompt says which stop or journey it's about" {
  var desk = open(plain_route())
  _ = desk.press(down + right)
  for (keys, question) in [
    ("\r", "Got off at stop 2:"),
    ("a", "Name of the new stop 3:"),
    ("i", "Name of the new stop 2:"),
    ("r", "Name of stop 2: AIIMS"),
    ("\t{right}\r", "Riders surveyed from stop 1 to stop 3:"),
  ] {
    expect desk.press(keys).lines().has(question)
    expect not desk.press(escape).contains(question)
  }

  expect desk.state.study.route == plain_route()
}

test "Tab enters a count, and goes on to the next" {
  var desk = open(route_of(plain_counts))
  _ = desk.press("55\t0\t30\t25\r")
  expect desk.state.study.route == route_of([(55, 0), (30, 25), (20, 30), (0, 50)])
  expect desk.state.screen is :counts and desk.state.study.route.loads()[..3] == [55, 60, 50]
}

test "Down enters a count, as an edit of its own, and goes to the one below" {
  var desk = open(route_of(plain_counts))
  _ = desk.press("60{down}20\r")
  expect desk.state.study.route == route_of([(60, 0), (20, 20), (20, 30), (0, 50)])
  _ = desk.press("u")
  expect desk.state.study.route == route_of([(60, 0), (30, 20), (20, 30), (0, 50)])
}

test "Up enters a count, and goes to the one above" {
  var desk = open(plain_route())
  _ = desk.press("{down}{down}{right}28{up}22\r")
  typed = desk.state.study.route
  expect typed.stops.map(stop => stop.off) == [0, 22, 28, 50] and typed.loads()[..3] == [50, 58, 50]
}

test "Up or Down with Shift or Ctrl does nothing, so the number goes on" {
  var desk = open(route_of(plain_counts))
  _ = desk.press("5{shift_down}{ctrl_up}5\r")
  expect desk.state.study.route == route_of([(55, 0), (30, 20), (20, 30), (0, 50)])
}

test "Tab refuses what isn't a number, and leaves it in the prompt" {
  var desk = open(route_of(plain_counts))
  expect desk.press("5x\t").contains("Type a whole number")
  expect desk.state.prompt?.answer == "5x" and desk.state.study.route == route_of(plain_counts)
}

test "Tab locks a survey, and goes on to the journey on its right" {
  var desk = open(route_of(plain_counts))
  expect desk.press("\t20\t12\r").contains("1 A 50 [20] [12] ~18\n2 B 30 ~18 ~12\n")
}

test "Tab stays on the last journey of a row, so the next number meets its lock" {
  var desk = open(plain_route())
  expect desk.press("\t{right}{right}15\t9")
    .contains("That journey is locked. Unlock it before you enter another figure.")
  expect desk.highlights() == ["[15]"] and desk.state.study.route == plain_route([(0, 3, 15)])
}

const moving_keys: [Str; 6] = ["\t", up, down, shift_tab, page_up, page_down]

test "from any cell, two numbers with moving keys between them are never saved as one" {
  place = each("", "\t") + down.repeat(each(0..4)) + right.repeat(each(0..3))
  for first in moving_keys {
    for second in ["", "\t", up, down] {
      var desk = open(route_of(plain_counts))
      _ = desk.press("{place}61{first}{second}72\r")
      typed = desk.state.study.route
      figures = typed.stops.flat_map(stop => [stop.on, stop.off]) + typed.surveys.values()
      expect figures.all(figure => figure is 0 | 20 | 30 | 50 | 61 | 72)
      expect figures.has(61) or figures.has(72)
    }
  }
}

test "a moving key refuses just as Enter does, and nothing moves" {
  answer = each("", "5x", "-3", "1000000000", paste("50\t20"))
  keys = "{each("", "\t")}{down}\r{answer}"
  var desk = open(route_of(plain_counts)), entered = open(route_of(plain_counts))
  screen = desk.press(keys + each(moving_keys))
  expect screen == entered.press("{keys}\r") and screen.contains("Type a whole number")
  expect desk.highlights() == entered.highlights() and desk.state.prompt == entered.state.prompt
  expect desk.state.study.route == route_of(plain_counts)
}

test "a moving key does nothing while a name is being typed" {
  keys = "{down}{each("a", "i", "r")}12"
  var desk = open(route_of(plain_counts)), unmoved = open(route_of(plain_counts))
  expect desk.press(keys + each(moving_keys)) == unmoved.press(keys)
  expect desk.press("3\r") == unmoved.press("3\r")
}

test "a sheet of counts is typed straight through" {
  var desk = open(Route.new())
  expect desk.press("").contains("Press a to add")
  screen = desk.press("aA\r10\r0\raB\r5\r4\raC\r0\r11\r")
  expect desk.state.study.route == route_of([(10, 0), (5, 4), (0, 11)])
  expect screen.contains("2 B 5 4 11 █") and screen.contains("All 3 stops 15 15")
}

test "a count that isn't a whole number in range is refused, and can be corrected" {
  var desk = open(route_of([(7, 0), (0, 7)]))
  typed = each("12.5", "1,200", "\r-3", "1000000000", "99999999999999999999999", "\r")
  expect desk.press("{typed}\r").contains("Type a whole number")
  expect desk.state.study.route == route_of([(7, 0), (0, 7)])
  expect not desk.press("{backspace.repeat(30)}999999999\r").contains("Type a whole number")
  expect desk.state.study.route.stops[0].on == 999_999_999
}

test "a minus sign or a decimal point at the start of a count isn't dropped" {
  var desk = open(route_of([(7, 0), (0, 7)]))
  _ = desk.press(each("-3\r", ".5\r"))
  expect desk.state.study.route == route_of([(7, 0), (0, 7)])
}

test "a count or a survey is taken just when what was typed is a whole number" {
  (screen_keys, opening) = (each("", "\t"), each("", "\r"))
  answer = each("", "-", ".", ",") + each("", "0", "31") + each("", ".", ",") + each("", "5")
  original = route_of([(7, 0), (0, 7)])
  var desk = open(original)
  screen = desk.press("{screen_keys}{opening}{answer}\r")
  typed = desk.state.study.route
  if answer.parse_digits(10) is some(riders) {
    entered = if screen_keys.is_empty() { [typed.stops[0].on] } else { typed.surveys.values() }

    expect entered == [Count(riders)]
  } else {
    expect typed == original and (answer.is_empty() or screen.contains("Type a whole number"))
  }
}

test "each key that ends a number enters it and moves as it should, whatever is typed around it" (
  seed: u64,
  size: u8,
  rounds: List<(Step, Ending)>,
) {
  set_time_limit(120s)
  inputs = rounds.flat_map(((step, ending)) => [Input.keys(step), Input.twelve(ending)])
  check_against_model(
    invented_route(seed, size % 14, 20, 10),
    [Input.keys(each(:go_home, :next_screen))] + inputs,
  )
}

test "a stop needs a name, and Esc leaves things as they were" {
  var desk = open(route_of([(7, 0), (0, 7)]))
  expect desk.press("a \u{a0}\r").contains("A stop needs a name.")
  _ = desk.press(escape)
  _ = desk.press("{right}55{escape}")
  expect desk.state.study.route == route_of([(7, 0), (0, 7)]) and desk.state.prompt is none
}

test "a stop can't be renamed to nothing" {
  var desk = open(route_of([(7, 0), (0, 7)]))
  expect desk.press("r{backspace} \r").contains("A stop needs a name.")
  expect desk.state.study.route == route_of([(7, 0), (0, 7)])
}

test "b is just a letter in a stop's name" {
  var desk = open(Route.new())
  expect desk.press("aQutub\r").contains("1 Qutub") and not desk.state.study.route.is_balancing
}
