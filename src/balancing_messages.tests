// What every screen says about balancing.
import ./fixtures { invented_route, route_of, short_exit_counts, too_large_counts, with_balancing }
import ./keyboard { Step, down, escape, numbers_in, open }
import ./route { Count }

fn balanced_screen(counts: [(Count, Count)], surveys: [(Size, Size, Count)] = []) -> Text {
  var desk = open(with_balancing(route_of(counts, surveys)))
  desk.press("\t".repeat(each(0..3)))
}

test "every screen says how far the counts were balanced, and just a tenth isn't large" {
  screen = balanced_screen(short_exit_counts)
  expect screen.contains("Balancing is on, and changed the counts by 10 passengers.")
  expect screen.contains("matches every balanced count") and not screen.contains("every count")
  expect not screen.contains("Large adjustment")
}

test "every screen warns if the counts changed by more than a tenth of the typed boardings" {
  (screen, passengers) = match each(0..5) {
    0 => (balanced_screen([(10, 0), (50, 20), (40, 20), (0, 40)]), 40)
    1 => (balanced_screen(short_exit_counts, [(0, 1, 12)]), 22)
    2 => (balanced_screen([(10, 3), (20, 0), (7, 30)], [(0, 2, 15)]), 20)
    3 => (balanced_screen([(99, 0), (0, 89)]), 10)
    else => (balanced_screen([(99, 0), (0, 109)], [(0, 1, 109)]), 10)
  }

  expect screen.contains("changed the counts by {passengers} passengers.")
  expect screen.contains("Large adjustment: check the counts")
}

test "every screen says so if balancing changed nothing, even with no stops" {
  screen = balanced_screen([(Count(7), Count(0)), (0, 7)].first_items(each(0, 2)))
  expect screen.contains("Balancing is on, and changed nothing.") and not screen.contains("Large")
}

test "every screen names a count that would be too large, and has no estimates" {
  screen = balanced_screen(too_large_counts)
  expect screen.contains(
    "Balancing is on, but the balanced exits at C (stop 3) would be too large."
  )
  expect not screen.contains("matches")
    and not numbers_in(screen).any(each => each.starts_with("~"))
}

test "no comparison is saved while a count would be too large" {
  var desk = open(with_balancing(route_of(too_large_counts)))
  screen = desk.press("{down}ms")
  expect screen.contains("not compared yet") and screen.contains("Reconcile the counts before")
}

test "a conflict mentions b, which balances the counts on any screen, and can be undone" {
  var desk = open(route_of(short_exit_counts))
  conflict = desk.press("\t".repeat(each(0..3)))
  expect conflict.contains("In all, 100 got on but 90 got off. Press b to balance.")
  expect not conflict.contains("Balancing") and not conflict.contains("*")

  balanced = desk.press("b")
  expect balanced.contains("by 10 passengers") and not balanced.contains("Can't be reconciled")
  expect desk.press("b") == conflict and desk.press("u").contains("Undid")
  expect desk.press(escape) == balanced
}

test "whatever is typed with balancing on, there's a table, and the screen says so" (
  seed: u64,
  size: u8,
  steps: List<Step>,
) {
  var desk = open(with_balancing(invented_route(seed, size % 6, 6, 25)))
  for step in steps.first_items(30) {
    screen = desk.press(step.keys + escape)
    is_on = desk.state.study.route.is_balancing
    expect screen.contains("Balancing is on") == is_on
    expect if is_on { desk.state.study.outcome is :estimated(_) } else { not screen.contains("*") }
  }
}
