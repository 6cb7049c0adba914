// What every screen shows of the route.
import ./fixtures { invented_route }
import ./keyboard { Step, down, escape, open }
import ./route { Route }

test "an edit changes the screen unless it's out of sight, and the mark is always named" (
  seed: u64,
  steps: List<Step>,
) {
  var desk = open(invented_route(seed, 5, 6, 25))
  _ = desk.press(each("", "{down}m77\r\t\t"))
  for step in steps.first_items(30) {
    screen_before = desk.press(escape)
    route_before = desk.state.study.route
    screen = desk.press(step.keys)
    typed = desk.state.study.route

    // A rename adds to the end of a name, which is out of sight once that's over 24 columns long.
    is_out_of_sight = step is :rename
      and typed != route_before
      and route_before.stops[desk.state.row].name.size > 24
    expect typed == route_before or screen != screen_before or is_out_of_sight
    match typed.split {
      some(at) => {
        expect screen.contains("Split at {typed.stops[at].name} (stop {at + 1})")
      }
      none => { expect not screen.contains("Split at") }
    }
  }
}

test "with one stop, Journeys and Split each say how many they need" {
  var desk = open(Route.new())
  _ = desk.press("aDepot\r")
  before = desk.state.study.route
  screen = desk.press("\t")
  expect screen.contains("Add at least two stops under Counts.")
  expect desk.press("5\r") == screen and desk.state.study.route == before
  expect desk.press("\t").contains("A route needs at least three stops to be split.")
}
