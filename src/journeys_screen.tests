import ./fixtures {
  invented_route, miscounted_route, plain_route, route_of, short_exit_counts, with_balancing,
  worked_example_counts,
}
import ./keyboard { Desk, delete, down, end, left, open, right, shift_tab, up, word_at }

fn open_worked_example(surveys: [(Size, Size, route.Count)] = []) -> Desk {
  var desk = open(route_of(worked_example_counts, surveys))
  _ = desk.press("\t")
  desk
}

test "the triangle shows estimates, with the counts and loads around it" {
  var desk = open_worked_example()
  expect desk.press("").contains("""
    1 A 100 ~40 ~20 ~40
    2 B 30 ~10 ~20
    3 C 10 ~10
    Off 40 30 70
    Load arriving 100 90 70
    """)
}

test "typing a figure locks it, and it looks different from the estimates" {
  var desk = open_worked_example()
  screen = desk.press("{right}{right}55\r")
  expect screen.contains("1 A 100 ~40 ~5 [55]\n2 B 30 ~25 ~5\n")
  expect screen.contains("[55] surveyed and locked: A (stop 1) to D (stop 4)")
  expect desk.press(left).contains("~5 estimated: A (stop 1) to C (stop 3)")
}

test "a locked cell can't be typed over until it's unlocked" {
  var desk = open_worked_example([(0, 1, 40)])
  screen = desk.press("39\r")
  expect screen.contains("That journey is locked.") and screen.contains("100 [40]")
  expect desk.press("d").contains("100 ~40") and desk.press("39\r").contains("100 [39]")
}

test "the Delete key unlocks a journey as d does, and one u locks it again" {
  var desk = open(plain_route([(0, 2, 12)]))
  expect desk.press("\t{right}{delete}").contains("Unlocked the journey that was surveyed at 12.")
  expect desk.highlights() == ["~15"]
  expect desk.press("d").contains("That journey isn't locked.")
  expect not desk.press(left).contains("That journey isn't locked.")
  expect desk.press("u").contains("1 Ashram 50 ~20 [12] ~18\n")
}

test "a stop with a locked journey can't be deleted" {
  var desk = open_worked_example([(0, 1, 40)])
  expect desk.press("{shift_tab}d").contains("That stop has locked journeys.")
  expect desk.state.study.route.stops.size == 4
}

test "a survey that can't be reconciled stays, and the estimates go" {
  var desk = open_worked_example()
  screen = desk.press("{right}31\r")
  expect screen.contains("1 A 100 ? [31] ?\n2 B 30 ? ?\n")
  expect screen.contains("Locked journeys to C (stop 3) add up to 31")
}

test "the selection stays in the triangle" {
  var desk = open_worked_example()
  _ = desk.press("{up}{left}{down}{left}")
  expect desk.state.journey == Journey { from: 1, to: 2 }
  _ = desk.press("{down}{down}{right}")
  expect desk.state.journey == Journey { from: 2, to: 3 }
}

test "a large table scrolls both ways" {
  var desk = open(invented_route(1, 60, 50, 0))
  expect desk.press("\t").contains("›")
  screen = desk.press(end)
  expect screen.contains("‹") and screen.contains("59 G") and not screen.contains("›")
}

// What a cell has to show, worked out from the locks and the table and not by the screen's helpers.
fn expected_cell(desk: Desk, from: Size, to: Size) -> Text {
  if to <= from { return "" }
  if desk.state.study.route.surveys.get(Journey { from, to }) is some(locked) {
    return "[{locked}]"
  }

  :estimated(found) = desk.state.study.outcome else return "?"
  "~{found.accepted.riders[from][to]}"
}

// The table's total for a row or a column, which has a star unless it's what was typed.
fn expected_count(desk: Desk, at: Size, side: Side) -> Text {
  stop = desk.state.study.route.stops[at]
  typed = if side is :on { stop.on } else { stop.off }
  :estimated(found) = desk.state.study.outcome else return "{typed}"
  riders = found.accepted.riders
  total = if side is :on { riders[at].sum() } else { riders.sum(row => row[at]) }
  if desk.state.study.route.is_balancing and total != typed { "*{total}" } else { "{typed}" }
}

fn expected_load(desk: Desk, to: Size) -> Int {
  current = desk.state.study
  if current.route.is_balancing and current.outcome is :estimated(found) {
    return found.accepted.riders[..to].sum(row => row[to..].sum())
  }

  current.route.stops[..to].sum(stop => stop.on - stop.off)
}

// Reads the screen as the planner does, by the stops' numbers along its top and down its side.
fn expect_true_table(edit desk: Desk) {
  (stops, selected) = (desk.state.study.route.stops, desk.state.journey)
  screen = desk.frame().text()
  lines = screen.lines()
  (numbers, names) = (lines[2], lines[3])
  off_y = lines.find_where(line => line.trim().starts_with("Off")) else panic("there's no Off row")
  on_column = (names.find_bytes(" On") else panic("there's no On column")) + 2

  var origins = List<(Size, Str)>()
  for line in lines[4..off_y] {
    from = (word_at(line, 2).to_int() else panic("a row has no number")) - 1
    expect word_at(line, 4) == stops[from].name
    expect word_at(line, on_column) == expected_count(desk, from, :on)
    origins.push((from, line))
  }

  var is_selection_shown = false
  for column in 0..numbers.char_count() {
    // A column's digits all end where its stop's number does.
    if word_at(numbers, column + 1) != "" { continue }
    to = (word_at(numbers, column).to_int() else continue) - 1
    expect word_at(names, column) == stops[to].name
    expect word_at(lines[off_y], column) == expected_count(desk, to, :off)
    expect word_at(lines[off_y + 1], column) == "{expected_load(desk, to)}"
    for (from, line) in origins {
      expect word_at(line, column) == expected_cell(desk, from, to)
      if Journey { from, to } == selected { is_selection_shown = true }
    }
  }

  cell = expected_cell(desk, selected.from, selected.to)
  expect is_selection_shown and desk.highlights() == [cell]
  expect lines.any(line => {
    line.trim().starts_with(if cell == "?" { "No estimate" } else { cell })
      and line.ends_with(
        "(stop {selected.from + 1}) to {stops[selected.to].name} (stop {selected.to + 1})"
      )
  })
}

type Counts = agreeing | conflicting | balanced

test "wherever the table has scrolled to, every figure is under its own stops" {
  var typed = invented_route(1, 22, 900, 20)
  match each(Counts.all) {
    :agreeing => {}
    :conflicting => typed.replace_stop(0, route.Stop { ..typed.stops[0], off: 1 })
    :balanced => typed = with_balancing(miscounted_route(typed, 1, 90))
  }

  var desk = open(typed, each((80, 20), (64, 16)))
  _ = desk.press("\t")
  for from in 0..21 {
    for to in from + 1..22 {
      expect desk.state.journey == Journey { from, to }
      expect_true_table(edit desk)
      _ = desk.press(right)
    }

    _ = desk.press(down + left.repeat(22))
  }
}

test "a survey that's typed after scrolling locks the journey that's shown" {
  var desk = open(invented_route(1, 40, 900, 0))
  _ = desk.press("\t{down.repeat(24)}{right.repeat(6)}0\r")
  expect desk.state.study.route.surveys.keys() == [Journey { from: 24, to: 31 }]
  expect_true_table(edit desk)
}

test "the table and its loads follow the balanced counts, which are starred" {
  var desk = open(with_balancing(route_of(short_exit_counts)))
  screen = desk.press("\t")
  expect screen.contains("1 A 50 ~20 ~15 ~15\n")
  expect screen.contains("Off *20 *30 *50\nLoad arriving 50 60 50\n")

  locked = desk.press("12\r")
  expect locked.contains("1 A 50 [12] ") and locked.contains("Off *12 *33 *55\n")
}

test "a star doesn't run into a long name" {
  var typed = with_balancing(route_of([(10_000, 0), (0, 5)], [(0, 1, 99_999)]))
  typed.replace_stop(0, route.Stop { ..typed.stops[0], name: "Anand Vihar ISBT" })
  var desk = open(typed)
  expect desk.press("\t").contains("1 Anand Vihar IS… *99999 [99999]")
}
