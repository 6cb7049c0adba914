import ./fixtures { route_of }
import ./keyboard { escape, open }
import ./route { Route }

test "the help takes every key until it's closed" {
  var desk = open(route_of([(7, 0), (0, 7)]))
  expect desk.press("?d").contains("Rename or delete") and desk.state.study.route.stops.size == 2
  expect not desk.press(each(escape, "?", "q")).contains("Rename or delete")
  expect not desk.session.has_quit()
}

test "the help doesn't cover an estimate's mark, which would leave it looking like a count" {
  var desk = open(Route.new(), (100, 24))
  expect desk.press("e\t").contains("~8 ~7")
  expect not desk.press("?").contains("│8")
}

test "the help explains b and the star, and all of it fits 80 by 24" {
  var desk = open(Route.new())
  screen = desk.press("?")
  expect screen.contains("b Balance counts") and screen.contains("*n is a count that balancing")
  expect screen.contains("Go to the next screen") and screen.contains("close")
  expect not screen.contains("…")
}
