import ./fixtures { invented_route, route_of }
import ./keyboard { Desk, down, end, left, open, right, up }

fn open_four_stops(surveys: [(Size, Size, route.Count)] = []) -> Desk {
  var desk = open(route_of([(100, 0), (30, 40), (10, 30), (0, 70)], surveys))
  _ = desk.press("\t")
  desk
}

test "the triangle shows estimates, with the counts and loads around it" {
  var desk = open_four_stops()
  expect desk.press("").contains("""
    1 A 100 ~40 ~20 ~40
    2 B 30 ~10 ~20
    3 C 10 ~10
    Off 40 30 70
    Load arriving 100 90 70
    """)
}

test "typing a figure locks it, and it looks different from the estimates" {
  var desk = open_four_stops()
  screen = desk.press("{right}{right}55\r")
  expect screen.contains("1 A 100 ~40 ~5 [55]\n2 B 30 ~25 ~5\n")
  expect screen.contains("[55] surveyed and locked: A (stop 1) to D (stop 4)")
  expect desk.press(left).contains("~5 estimated: A (stop 1) to C (stop 3)")
}

test "a locked cell can't be typed over until it's unlocked" {
  var desk = open_four_stops([(0, 1, 40)])
  screen = desk.press("39\r")
  expect screen.contains("That journey is locked.") and screen.contains("100 [40]")
  expect desk.press("d").contains("100 ~40") and desk.press("39\r").contains("100 [39]")
}

test "a stop with a locked journey can't be deleted" {
  var desk = open_four_stops([(0, 1, 40)])
  expect desk.press("\x1b[Zd").contains("That stop has locked journeys.")
  expect desk.state.study.route.stops.size == 4
}

test "a survey that can't be reconciled stays, and the estimates go" {
  var desk = open_four_stops()
  screen = desk.press("{right}31\r")
  expect screen.contains("1 A 100 ? [31] ?\n2 B 30 ? ?\n")
  expect screen.contains("Locked journeys to C (stop 3) add up to 31")
}

test "the selection stays in the triangle" {
  var desk = open_four_stops()
  _ = desk.press("{up}{left}{down}{left}")
  expect desk.state.journey == Journey { from: 1, to: 2 }
  _ = desk.press("{down}{down}{right}")
  expect desk.state.journey == Journey { from: 2, to: 3 }
}

test "a large table scrolls both ways" {
  var desk = open(invented_route(1, 60, 50, 0))
  expect desk.press("\t").contains("›")
  screen = desk.press(end)
  expect screen.contains("‹") and screen.contains("59 G") and not screen.contains("›")
}
