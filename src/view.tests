// What has to hold on every screen, whatever is typed.
import ./fixtures { invented_route, route_of, short_exit_counts, too_large_counts, with_balancing }
import ./keyboard { Step, down, escape, numbers_in, open }
import ./route { Count, Route }

fn surveys_by_name(typed: Route) -> List<(Text, Text, Int)> {
  // A rename adds to the end of a name, so the first letter still says which stop it is.
  initials = typed.stops.map(stop => "{stop.name.first_bytes(1)}")
  typed.surveys.map(
    (journey, riders) => (initials[journey.from], initials[journey.to], Int(riders))
  )
}

test "no key changes a lock, apart from unlocking it or undoing" (seed: u64, steps: List<Step>) {
  var desk = open(invented_route(seed, 5, 6, 25))
  for step in steps.first_items(40) {
    locked = surveys_by_name(desk.state.study.route)
    may_unlock = step is :undo or (step is :delete and desk.state.screen is :journeys)
    _ = desk.press(step.keys + escape)
    now = surveys_by_name(desk.state.study.route)
    expect may_unlock or locked.all(survey => now.has(survey))
  }
}

test "an edit always changes the screen, and the mark is always named" (
  seed: u64,
  steps: List<Step>,
) {
  var desk = open(invented_route(seed, 5, 6, 25))
  _ = desk.press(each("", "{down}m77\r\t\t"))
  for step in steps.first_items(30) {
    screen_before = desk.press(escape)
    route_before = desk.state.study.route
    screen = desk.press(step.keys)
    typed = desk.state.study.route
    expect typed == route_before or screen != screen_before
    match typed.split {
      some(at) => {
        expect screen.contains("Split at {typed.stops[at].name} (stop {at + 1})")
      }
      none => { expect not screen.contains("Split at") }
    }
  }
}

test "with one stop, Journeys and Split each say how many they need" {
  var desk = open(Route.new())
  _ = desk.press("aDepot\r")
  before = desk.state.study.route
  screen = desk.press("\t")
  expect screen.contains("Add at least two stops under Counts.")
  expect desk.press("5\r") == screen and desk.state.study.route == before
  expect desk.press("\t").contains("A route needs at least three stops to be split.")
}

fn balanced_screen(counts: [(Count, Count)], surveys: [(Size, Size, Count)] = []) -> Text {
  var desk = open(with_balancing(route_of(counts, surveys)))
  desk.press("\t".repeat(each(0..3)))
}

test "every screen says how far the counts were balanced, and just a tenth isn't large" {
  screen = balanced_screen(short_exit_counts)
  expect screen.contains("Balancing is on, and changed the counts by 10 passengers.")
  expect screen.contains("matches every balanced count") and not screen.contains("every count")
  expect not screen.contains("Large adjustment")
}

test "every screen warns if the counts changed by more than a tenth of the typed boardings" {
  (screen, passengers) = match each(0..5) {
    0 => (balanced_screen([(10, 0), (50, 20), (40, 20), (0, 40)]), 40)
    1 => (balanced_screen(short_exit_counts, [(0, 1, 12)]), 22)
    2 => (balanced_screen([(10, 3), (20, 0), (7, 30)], [(0, 2, 15)]), 20)
    3 => (balanced_screen([(99, 0), (0, 89)]), 10)
    else => (balanced_screen([(99, 0), (0, 109)], [(0, 1, 109)]), 10)
  }

  expect screen.contains("changed the counts by {passengers} passengers.")
  expect screen.contains("Large adjustment: check the counts")
}

test "every screen says so if balancing changed nothing, even with no stops" {
  screen = balanced_screen([(Count(7), Count(0)), (0, 7)].first_items(each(0, 2)))
  expect screen.contains("Balancing is on, and changed nothing.") and not screen.contains("Large")
}

test "every screen names a count that would be too large, and has no estimates" {
  screen = balanced_screen(too_large_counts)
  expect screen.contains(
    "Balancing is on, but the balanced exits at C (stop 3) would be too large."
  )
  expect not screen.contains("matches")
    and not numbers_in(screen).any(each => each.starts_with("~"))
}

test "no comparison is saved while a count would be too large" {
  var desk = open(with_balancing(route_of(too_large_counts)))
  screen = desk.press("{down}ms")
  expect screen.contains("not compared yet") and screen.contains("Reconcile the counts before")
}

test "the split follows the balanced counts" {
  var desk = open(with_balancing(route_of(short_exit_counts)))
  screen = desk.press("\t\t{down}m")
  expect screen.contains("30 of 100 riders would change buses")
  expect screen.contains("Today The whole route 100 60")
}

test "a conflict mentions b, which balances the counts on any screen, and can be undone" {
  var desk = open(route_of(short_exit_counts))
  conflict = desk.press("\t".repeat(each(0..3)))
  expect conflict.contains("In all, 100 got on but 90 got off. Press b to balance.")
  expect not conflict.contains("Balancing") and not conflict.contains("*")

  balanced = desk.press("b")
  expect balanced.contains("by 10 passengers") and not balanced.contains("Can't be reconciled")
  expect desk.press("b") == conflict and desk.press("u").contains("Undid")
  expect desk.press(escape) == balanced
}

test "whatever is typed with balancing on, there's a table, and the screen says so" (
  seed: u64,
  size: u8,
  steps: List<Step>,
) {
  var desk = open(with_balancing(invented_route(seed, size % 6, 6, 25)))
  for step in steps.first_items(30) {
    screen = desk.press(step.keys + escape)
    is_on = desk.state.study.route.is_balancing
    expect screen.contains("Balancing is on") == is_on
    expect if is_on { desk.state.study.outcome is :estimated(_) } else { not screen.contains("*") }
  }
}
