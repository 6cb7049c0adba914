// What has to hold on every screen, whatever is typed.
import unicode
import ./fixtures {
  invented_route, route_of, short_exit_counts, too_large_counts, unsettled_counts, with_balancing,
}
import ./folder { CantSave }
import ./keyboard { Step, down, end, escape, open, right }
import ./route { Count, Route }

fn surveys_by_name(typed: Route) -> List<(Text, Text, Int)> {
  // A rename adds to the end of a name, so the first letter still says which stop it is.
  initials = typed.stops.map(stop => "{stop.name.first_bytes(1)}")
  typed.surveys.map(
    (journey, riders) => (initials[journey.from], initials[journey.to], Int(riders))
  )
}

test "no key changes a lock, apart from unlocking it or undoing" (seed: u64, steps: List<Step>) {
  var desk = open(invented_route(seed, 5, 6, 25))
  for step in steps.first_items(40) {
    locked = surveys_by_name(desk.state.study.route)
    may_unlock = step is :undo or (step is :delete and desk.state.screen is :journeys)
    _ = desk.press(step.keys + escape)
    now = surveys_by_name(desk.state.study.route)
    expect may_unlock or locked.all(survey => now.has(survey))
  }
}

test "an edit always changes the screen, and the mark is always named" (
  seed: u64,
  steps: List<Step>,
) {
  var desk = open(invented_route(seed, 5, 6, 25))
  _ = desk.press(each("", "{down}m77\r\t\t"))
  for step in steps.first_items(30) {
    screen_before = desk.press(escape)
    route_before = desk.state.study.route
    screen = desk.press(step.keys)
    typed = desk.state.study.route
    expect typed == route_before or screen != screen_before
    match typed.split {
      some(at) => {
        expect screen.contains("Split at {typed.stops[at].name} (stop {at + 1})")
      }
      none => { expect not screen.contains("Split at") }
    }
  }
}

test "with one stop, Journeys and Split each say how many they need" {
  var desk = open(Route.new())
  _ = desk.press("aDepot\r")
  before = desk.state.study.route
  screen = desk.press("\t")
  expect screen.contains("Add at least two stops under Counts.")
  expect desk.press("5\r") == screen and desk.state.study.route == before
  expect desk.press("\t").contains("A route needs at least three stops to be split.")
}

test "every screen can be drawn at any size" (columns: u8, rows: u8, size: u8, steps: List<Step>) {
  var desk = open(invented_route(1, size % 30, 900, 10), (Int(columns), Int(rows)))
  for step in steps.first_items(10) { _ = desk.press(step.keys) }
  _ = desk.press(escape)
  for _ in Screen.all { expect desk.press("\t") succeeds }
}

// Returns each number in any script, with its separators and the sign or the mark that's before it.
fn numbers_in(screen: Str) -> List<Text> {
  var numbers = List<Text>(), number = ""
  chars = "{screen} ".char_list()
  for at, char in chars {
    is_in_number = unicode.is_digit(char) or (char is ',' | '.' and unicode.is_digit(chars[at + 1]))
    if not is_in_number {
      if number.char_list().any(each => unicode.is_digit(each)) { numbers.push(number) }
      number = ""
    }

    if is_in_number or char is '~' | '[' | '-' | '*' | '(' { number.push_char(char) }
  }

  numbers
}

test "at no size does any screen show part of a number" {
  // The stops that have riders are numbers 21 to 25, and one has a number in its name.
  var typed = route_of(
    List.filled(20, (Count(0), Count(0))) + [
      (987654321, 0),
      (876543219, 765432198),
      (654321987, 543219876),
      (0, 709867453),
      (0, 500000000),
    ],
    [(20, 23, 98765)],
  )
  typed.replace_stop(22, route.Stop { ..typed.stops[22], name: "Sector 4567" })
  var desk = open(typed, (200, 60))

  // These show each screen with a split, then a conflict with negative loads, a notice, a prompt,
  // and the help on each screen.
  keys = each(
    "m",
    "m\t{down.repeat(20)}",
    "m\t\t",
    "77\r",
    "77\r\t{down.repeat(21)}",
    "\t{down.repeat(20)}{right}{right}d",
    "\t{end}7",
    "m?",
    "m\t{down.repeat(20)}?",
    "m\t\t?",
  )
  whole = Set.of(numbers_in(desk.press(down.repeat(21) + keys)))
  for rows in [3, 5, 7, 9, 11, 14, 24] {
    for columns in 1..=100 {
      desk.session.resize((columns, rows))
      screen = desk.frame().text()
      expect numbers_in(screen).filter(number => not whole.has(number)) == []

      // Half of a stop's number is another stop's, so the line above would miss it.
      expect screen.count("stop 2")
        == [21, 22, 23, 24, 25].sum(number => screen.count("stop {number}"))
    }
  }
}

test "at no width does any screen show part of a number in a stop's name" {
  name = each("Sector ", "Block", "") + each("4567", "४५६७", "45,678", "45.678") + each("", " West")
  var typed = route_of([(9, 0), (0, 2), (0, 7)])
  typed.replace_stop(1, route.Stop { ..typed.stops[1], name })
  typed.mark_split(1)
  var desk = open(typed, (200, 60))

  // The table's headings are short even on a wide screen, so the name is read from the other two.
  whole = Set.of(numbers_in("{desk.press("")} {desk.press("\t\t")} ~2 ~0"))
  _ = desk.press("\t".repeat(each(0..3)))
  for columns in 1..=60 {
    desk.session.resize((columns, 60))
    expect numbers_in(desk.frame().text()).filter(number => not whole.has(number)) == []
  }
}

test "a screen with room for its messages shows each of them, whatever is above them" {
  // These counts don't settle, so there's a warning about the estimates too.
  var typed = route_of(unsettled_counts)
  typed.mark_split(1)
  var desk = open(typed)
  desk.state.save_route((_, _) => fail CantSave { reason: "the disk is full" })
  _ = desk.press("\t".repeat(each(0..3)))
  (keys, answer) = each(("s", "Saved the comparison"), ("u", "nothing to undo"))
  _ = desk.press(keys)

  // At 60 columns, the title, two rules, the messages and the keys take 12 rows.
  for rows in 12..=30 {
    for columns in [60, 80, 120] {
      desk.session.resize((columns, rows))
      screen = desk.press("").replace("\n", " ")
      messages = ["Split at B", "estimates are rough", "Not saved: the disk is full", answer]
      expect messages.filter(message => not screen.contains(message)) == []
    }
  }
}

test "a count that's being typed is shown in full on a narrow screen" {
  var desk = open(route_of([(7, 0), (0, 7)]), (each(16..60), 24))
  expect desk.press("\t987654321").contains(" 987654321")
}

fn balanced_screen(counts: [(Count, Count)], surveys: [(Size, Size, Count)] = []) -> Text {
  var desk = open(with_balancing(route_of(counts, surveys)))
  desk.press("\t".repeat(each(0..3)))
}

test "every screen says how far the counts were balanced, and just a tenth isn't large" {
  screen = balanced_screen(short_exit_counts)
  expect screen.contains("Balancing is on, and changed the counts by 10 passengers.")
  expect screen.contains("matches every balanced count") and not screen.contains("every count")
  expect not screen.contains("Large adjustment")
}

test "every screen warns if the counts changed by more than a tenth of the typed boardings" {
  (screen, passengers) = match each(0..5) {
    0 => (balanced_screen([(10, 0), (50, 20), (40, 20), (0, 40)]), 40)
    1 => (balanced_screen(short_exit_counts, [(0, 1, 12)]), 22)
    2 => (balanced_screen([(10, 3), (20, 0), (7, 30)], [(0, 2, 15)]), 20)
    3 => (balanced_screen([(99, 0), (0, 89)]), 10)
    else => (balanced_screen([(99, 0), (0, 109)], [(0, 1, 109)]), 10)
  }

  expect screen.contains("changed the counts by {passengers} passengers.")
  expect screen.contains("Large adjustment: check the counts")
}

test "every screen says so if balancing changed nothing, even with no stops" {
  screen = balanced_screen([(Count(7), Count(0)), (0, 7)].first_items(each(0, 2)))
  expect screen.contains("Balancing is on, and changed nothing.") and not screen.contains("Large")
}

test "every screen names a count that would be too large, and has no estimates" {
  screen = balanced_screen(too_large_counts)
  expect screen.contains(
    "Balancing is on, but the balanced exits at C (stop 3) would be too large."
  )
  expect not screen.contains("matches")
    and not numbers_in(screen).any(each => each.starts_with("~"))
}

test "no comparison is saved while a count would be too large" {
  var desk = open(with_balancing(route_of(too_large_counts)))
  screen = desk.press("{down}ms")
  expect screen.contains("not compared yet") and screen.contains("Reconcile the counts before")
}

test "the split follows the balanced counts" {
  var desk = open(with_balancing(route_of(short_exit_counts)))
  screen = desk.press("\t\t{down}m")
  expect screen.contains("30 of 100 riders would change buses")
  expect screen.contains("Today The whole route 100 60")
}

test "at no size does a balanced count lose its star, or any of its digits" {
  typed = route_of([(87654, 345), (76543, 65432), (4567, 56789)], [(0, 2, 98765)])
  var desk = open(with_balancing(typed), (200, 60))
  whole = Set.of(numbers_in(desk.press("{down}m{"\t".repeat(each(0..3))}")))
  for rows in [3, 5, 7, 9, 11, 14, 24] {
    for columns in 1..=100 {
      desk.session.resize((columns, rows))
      expect numbers_in(desk.frame().text()).filter(number => not whole.has(number)) == []
    }
  }
}

test "with five-digit counts and every message of balancing, 80 by 24 leaves nothing out" {
  counts: List<(Count, Count)> = [(99_999, 10_000), (99_999, 20_000), (99_999, 30_000)]
  var typed = with_balancing(route_of(counts + counts, [(0, 1, 99_999), (0, 5, 99_999)]))
  typed.replace_stop(2, route.Stop { ..typed.stops[2], name: "Anand Vihar ISBT Gate" })
  keys = "{down}{down}m{"\t".repeat(each(0..3))}s"
  var desk = open(typed), roomy = open(typed, (80, 60))
  screen = desk.press(keys)
  expect screen.contains("Large adjustment: check the counts") and screen.contains("Saved the")
  expect not screen.replace("Anand Vihar IS…", "").replace("Anand V…", "").contains("…")

  // Only the list of places to split has to scroll.
  missing = roomy.press(keys).lines().filter(line => not screen.contains(line))
  expect missing.all(line => desk.state.screen is :split and line.bytes[0].is_digit())
}

test "a conflict mentions b, which balances the counts on any screen, and can be undone" {
  var desk = open(route_of(short_exit_counts))
  conflict = desk.press("\t".repeat(each(0..3)))
  expect conflict.contains("In all, 100 got on but 90 got off. Press b to balance.")
  expect not conflict.contains("Balancing") and not conflict.contains("*")

  balanced = desk.press("b")
  expect balanced.contains("by 10 passengers") and not balanced.contains("Can't be reconciled")
  expect desk.press("b") == conflict and desk.press("u").contains("Undid")
  expect desk.press(escape) == balanced
}

test "whatever is typed with balancing on, there's a table, and the screen says so" (
  seed: u64,
  size: u8,
  steps: List<Step>,
) {
  var desk = open(with_balancing(invented_route(seed, size % 6, 6, 25)))
  for step in steps.first_items(30) {
    screen = desk.press(step.keys + escape)
    is_on = desk.state.study.route.is_balancing
    expect screen.contains("Balancing is on") == is_on
    expect if is_on { desk.state.study.outcome is :estimated(_) } else { not screen.contains("*") }
  }
}
