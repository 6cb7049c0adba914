// What the screens do when they run out of room. Above all, no number is ever cut short.
import ./app { Screen }
import ./fixtures { invented_route, route_of, unsettled_counts, with_balancing }
import ./folder { CantSave }
import ./keyboard { Step, down, end, escape, numbers_in, open, right }
import ./route { Count }

test "every screen can be drawn at any size" (columns: u8, rows: u8, size: u8, steps: List<Step>) {
  var desk = open(invented_route(1, size % 30, 900, 10), (Int(columns), Int(rows)))
  for step in steps.first_items(10) { _ = desk.press(step.keys) }
  _ = desk.press(escape)
  for _ in Screen.all { expect desk.press("\t") succeeds }
}

test "at no size does any screen show part of a number" {
  // The stops that have riders are numbers 21 to 25, and one has a number in its name.
  var typed = route_of(
    List.filled(20, (Count(0), Count(0))) + [
      (987654321, 0),
      (876543219, 765432198),
      (654321987, 543219876),
      (0, 709867453),
      (0, 500000000),
    ],
    [(20, 23, 98765)],
  )
  typed.replace_stop(22, route.Stop { ..typed.stops[22], name: "Sector 4567" })
  var desk = open(typed, (200, 60))

  // These show each screen with a split, then a conflict with negative loads, a notice, a prompt,
  // and the help on each screen.
  keys = each(
    "m",
    "m\t{down.repeat(20)}",
    "m\t\t",
    "77\r",
    "77\r\t{down.repeat(21)}",
    "\t{down.repeat(20)}{right}{right}d",
    "\t{end}7",
    "m?",
    "m\t{down.repeat(20)}?",
    "m\t\t?",
  )
  whole = Set.of(numbers_in(desk.press(down.repeat(21) + keys)))
  for rows in [3, 5, 7, 9, 11, 14, 24] {
    for columns in 1..=100 {
      desk.session.resize((columns, rows))
      screen = desk.frame().text()
      expect numbers_in(screen).filter(number => not whole.has(number)) == []

      // Half of a stop's number is another stop's, so the line above would miss it.
      expect screen.count("stop 2")
        == [21, 22, 23, 24, 25].sum(number => screen.count("stop {number}"))
    }
  }
}

test "at no width does any screen show part of a number in a stop's name" {
  name = each("Sector ", "Block", "") + each("4567", "४५६७", "45,678", "45.678") + each("", " West")
  var typed = route_of([(9, 0), (0, 2), (0, 7)])
  typed.replace_stop(1, route.Stop { ..typed.stops[1], name })
  typed.mark_split(1)
  var desk = open(typed, (200, 60))

  // The table's headings are short even on a wide screen, so the name is read from the other two.
  whole = Set.of(numbers_in("{desk.press("")} {desk.press("\t\t")} ~2 ~0"))
  _ = desk.press("\t".repeat(each(0..3)))
  for columns in 1..=60 {
    desk.session.resize((columns, 60))
    expect numbers_in(desk.frame().text()).filter(number => not whole.has(number)) == []
  }
}

test "at no size does a balanced count lose its star, or any of its digits" {
  typed = route_of([(87654, 345), (76543, 65432), (4567, 56789)], [(0, 2, 98765)])
  var desk = open(with_balancing(typed), (200, 60))
  whole = Set.of(numbers_in(desk.press("{down}m{"\t".repeat(each(0..3))}")))
  for rows in [3, 5, 7, 9, 11, 14, 24] {
    for columns in 1..=100 {
      desk.session.resize((columns, rows))
      expect numbers_in(desk.frame().text()).filter(number => not whole.has(number)) == []
    }
  }
}

test "a narrow screen never shows part of a number" {
  var desk = open(route_of([(7777, 0), (0, 7777)]), (each(25..60), 24))
  expect not desk.press("").replace("7777", "").contains("7")
}

test "a number in a long name isn't cut short, in Hindi or with a separator" {
  (number, start) = each(("४५६७८९", "४"), ("86,754", "86"), ("86.754", "86"))
  var typed = route_of([(7, 0), (0, 7)])
  typed.replace_stop(1, route.Stop { ..typed.stops[1], name: "Noida City, Sector {number}" })
  var desk = open(typed)
  expect not desk.press("").contains(start)
}

test "a count that's being typed is shown in full on a narrow screen" {
  var desk = open(route_of([(7, 0), (0, 7)]), (each(16..60), 24))
  expect desk.press("\t987654321").contains(" 987654321")
}

test "a screen with room for its messages shows each of them, whatever is above them" {
  // These counts don't settle, so there's a warning about the estimates too.
  var typed = route_of(unsettled_counts)
  typed.mark_split(1)
  var desk = open(typed)
  desk.state.save_route((_, _) => fail CantSave { reason: "the disk is full" })
  _ = desk.press("\t".repeat(each(0..3)))
  (keys, answer) = each(("s", "Saved the comparison"), ("u", "nothing to undo"))
  _ = desk.press(keys)

  // At 60 columns, the title, two rules, the messages and the keys take 12 rows.
  for rows in 12..=30 {
    for columns in [60, 80, 120] {
      desk.session.resize((columns, rows))
      screen = desk.press("").replace("\n", " ")
      messages = ["Split at B", "estimates are rough", "Not saved: the disk is full", answer]
      expect messages.filter(message => not screen.contains(message)) == []
    }
  }
}

test "with five-digit counts and every message of balancing, 80 by 24 leaves nothing out" {
  counts: List<(Count, Count)> = [(99_999, 10_000), (99_999, 20_000), (99_999, 30_000)]
  var typed = with_balancing(route_of(counts + counts, [(0, 1, 99_999), (0, 5, 99_999)]))
  typed.replace_stop(2, route.Stop { ..typed.stops[2], name: "Anand Vihar ISBT Gate" })
  keys = "{down}{down}m{"\t".repeat(each(0..3))}s"
  var desk = open(typed), roomy = open(typed, (80, 60))
  screen = desk.press(keys)
  expect screen.contains("Large adjustment: check the counts") and screen.contains("Saved the")
  expect not screen.replace("Anand Vihar IS…", "").replace("Anand V…", "").contains("…")

  // Only the list of places to split has to scroll.
  missing = roomy.press(keys).lines().filter(line => not screen.contains(line))
  expect missing.all(line => desk.state.screen is :split and line.bytes[0].is_digit())
}
