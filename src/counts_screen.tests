import ./balancing
import ./drawing { bad }
import ./fixtures {
  invented_route, miscounted_route, plain_route, route_of, short_exit_counts, too_large_counts,
  unsettled_counts, with_balancing,
}
import ./keyboard { delete, down, end, open, right }
import ./route { Route }

test "stops are inserted, renamed and deleted" {
  var desk = open(route_of([(7, 0), (0, 7)]))
  _ = desk.press("iDepot\r{down}r quay\r{down}d")
  expect desk.state.study.route.stops.map(stop => stop.name) == ["Depot", "A quay"]
  expect desk.state.row == 1 and not desk.session.has_quit()
  expect desk.press("ddd").contains("Press a to add")
}

test "a name that's too long for its column is still kept whole as it grows" {
  var desk = open(plain_route())
  name = "Ashram" + "Z".repeat(25)
  expect desk.press("rZ\r".repeat(25)).contains("1 {name[..23]}… 50 ")
  expect desk.state.study.route.stops[0].name == name
  expect desk.press("r").contains("Name of stop 1: {name}")
}

test "d deletes a stop, but the Delete key doesn't" {
  var desk = open(plain_route())
  _ = desk.press(down + delete)
  expect desk.state.study.route == plain_route()
  screen = desk.press("d").replace("\n", " ")
  expect screen.contains("Deleted AIIMS. Press u to undo.")
  expect screen.contains("50 got off at Mehrauli (stop 3), but the bus arrived with 40.")
}

test "a long route scrolls to the selection" {
  var desk = open(route_of(List.filled(60, (0, 0))))
  expect not desk.press("").contains("60 H") and desk.press(end).contains("60 H")
}

test "wherever the list has scrolled to, each stop has its own counts and load" {
  typed = invented_route(1, 40, 900, 0)
  var desk = open(typed)
  is_on_exits = each(false, true)
  if is_on_exits { _ = desk.press(right) }
  for selected, stop in typed.stops {
    screen = desk.press("")
    for line in screen.lines() {
      words = line.words().list()
      at = (words.first()?.to_int() else continue) - 1
      shown = typed.stops[at]
      expect words[1..4].join(" ") == "{shown.name} {shown.on} {shown.off}"
      load = typed.stops[..=at].sum(each => each.on - each.off)
      expect if at == 39 { words.size == 4 } else { words[4] == "{load}" }
    }

    expect screen.contains("\n{selected + 1} {stop.name} ")
    expect desk.highlights() == ["{if is_on_exits { stop.off } else { stop.on }}"]
    _ = desk.press(down)
  }
}

test "a conflict is reported as soon as it's typed, and goes when it's mended" {
  var desk = open(route_of([(7, 0), (0, 7)]))
  expect desk.press("").contains("The table matches every count")
  expect desk.press("8\r").contains("Can't be reconciled. In all, 8 got on but 7 got off.")
  expect desk.press("{down}8\r").contains("The table matches every count")
}

fn counts_in_red(
  counts: [(route.Count, route.Count)],
  surveys: [(Size, Size, route.Count)] = [],
) -> Text {
  var desk = open(route_of(counts, surveys))
  runs = desk.frame().runs().flat_map(row => row).filter(run => run.style.color == bad.color)
  runs.filter_map(run => run.text.trim().to_int()).map(count => "{count}").join(" ")
}

test "the counts that disagree stand out" {
  expect counts_in_red([(5, 0), (4, 6), (0, 3)]) == "6" and counts_in_red([(5, 0), (2, 5)]) == "2"
  counts: List<(route.Count, route.Count)> = [(5, 0), (4, 3), (0, 6)]
  expect counts_in_red(counts) == "" and counts_in_red(counts, [(0, 1, 3), (0, 2, 3)]) == "5"
  expect counts_in_red(counts, [(0, 1, 4)]) == "3" and counts_in_red(counts, [(0, 2, 1)]) == "5 3"
}

test "estimates that didn't settle are called rough" {
  var desk = open(route_of(unsettled_counts))
  expect desk.press("").contains("its estimates are rough")
}

test "the example is reconciled, and can't replace a route" {
  var desk = open(Route.new())
  screen = desk.press("e")
  expect screen.contains("AIIMS") and screen.contains("The table matches every count")
  expect desk.press("rX\re").contains("ISBTX")
}

test "a balanced count has a star and its typed figure, as a total does, and the loads follow" {
  var desk = open(with_balancing(route_of(short_exit_counts)))
  screen = desk.press("")
  expect screen.contains("1 A 50 0 50 █") and screen.contains("2 B 30 *20 (18) 60 █")
  expect screen.contains("3 C 20 *30 (27) 50 █")
  expect screen.contains("4 D 0 *50 (45)\nAll 4 stops 100 *100 (90)\n")
}

test "balanced boardings are starred too, and so is a count that became 0" {
  var desk = open(with_balancing(route_of([(10, 3), (20, 0), (7, 30)], [(0, 2, 15)])))
  screen = desk.press("")
  expect screen.contains("1 A *15 (10) *0 (3) 15 █") and screen.contains("2 B 20 0 35 █")
  expect screen.contains("3 C *0 (7) *35 (30)\nAll 3 stops *35 (37) *35 (33)\n")
}

test "typing edits the typed figure, and the counts are balanced afresh" {
  var desk = open(with_balancing(route_of(short_exit_counts)))
  screen = desk.press("{end}55\r")
  expect desk.state.study.route == with_balancing(route_of([(50, 0), (30, 18), (20, 27), (0, 55)]))
  expect not screen.contains("*") and screen.contains("Balancing is on, and changed nothing.")
  expect ["2 B 30 18 62 █", "3 C 20 27 55 █", "4 D 0 55\n"].all(row => screen.contains(row))
  expect desk.press("u").contains("4 D 0 *50 (45)") and desk.highlights() == ["*50 (45)"]
}

test "while a count would be too large, the typed counts are shown, and that one stands out" {
  var desk = open(with_balancing(route_of(too_large_counts)))
  expect desk.press("").contains("3 C 0 5\n") and not desk.press("").contains("*")
  runs = desk.frame().runs().flat_map(row => row).filter(run => run.style.color == bad.color)
  expect runs.filter_map(run => run.text.trim().to_int()) == [5]
}

fn cell_text(typed: Int, balanced: Int) -> Text {
  if typed == balanced { "{typed}" } else { "*{balanced} ({typed})" }
}

test "200 stops of five-digit counts fit 80 columns, each with its own balanced and typed figures" {
  counts = List.filled_by(200, at => (route.Count(90_000 - at), route.Count(80_000 + 50 * at)))
  typed = miscounted_route(route_of(counts, [(3, 9, 99_999), (150, 151, 99_999)]), 1, 3)
  balanced = balancing.balance(typed)
  var desk = open(with_balancing(typed))
  for at, stop in typed.stops {
    (on, off) = (balanced.stops[at].on, balanced.stops[at].off)
    ending: Text = if at == 199 { "\n" } else { " {balanced.loads()[at]}" }
    row = "\n{at + 1} {stop.name} {cell_text(stop.on, on)} {cell_text(stop.off, off)}{ending}"
    screen = desk.press(if at == 0 { "" } else { down })
    expect screen.contains(row) and not screen.contains("…")
  }

  riders = balanced.stops.sum(stop => stop.on)
  (on, off) = (typed.stops.sum(stop => stop.on), typed.stops.sum(stop => stop.off))
  expect desk.press("").contains("All 200 stops *{riders} ({on}) *{riders} ({off})")
}
