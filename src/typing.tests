// Types numbers at the interface as one would in a spreadsheet, with other keys than Enter after
// them.
import ./fixtures { route_of }
import ./keyboard { down, open }
import ./route { Count }

const four_stops: [(Count, Count); 4] = [(50, 0), (30, 20), (20, 30), (0, 50)]

test "Tab enters a count, and goes on to the next" {
  var desk = open(route_of(four_stops))
  _ = desk.press("55\t0\t30\t25\r")
  expect desk.state.study.route == route_of([(55, 0), (30, 25), (20, 30), (0, 50)])
  expect desk.state.screen is :counts and desk.state.study.route.loads()[..3] == [55, 60, 50]
}

test "Down enters a count, as an edit of its own, and goes to the one below" {
  var desk = open(route_of(four_stops))
  _ = desk.press("60{down}20\r")
  expect desk.state.study.route == route_of([(60, 0), (20, 20), (20, 30), (0, 50)])
  _ = desk.press("u")
  expect desk.state.study.route == route_of([(60, 0), (30, 20), (20, 30), (0, 50)])
}

test "Tab refuses what isn't a number, and leaves it in the prompt" {
  var desk = open(route_of(four_stops))
  expect desk.press("5x\t").contains("Type a whole number")
  expect desk.state.prompt?.answer == "5x" and desk.state.study.route == route_of(four_stops)
}

test "Tab locks a survey, and goes on to the journey on its right" {
  var desk = open(route_of(four_stops))
  expect desk.press("\t20\t12\r").contains("1 A 50 [20] [12] ~18\n2 B 30 ~18 ~12\n")
}
