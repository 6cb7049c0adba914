import ./estimate
import ./fixtures { busy_start_route, invented_route, route_of, short_exit_counts, with_balancing }
import ./folder { CantSave }
import ./keyboard { down, open, up }
import ./route { Route }

test "each stop shows what a split there would do" {
  var desk = open(busy_start_route())
  screen = desk.press("\t\t")
  expect screen.contains("2 B 90 15 30 █") and screen.contains("3 C 105 5 25 █")
  expect screen.contains("press m to mark")
}

// Returns how many would wait less, wait longer and change buses, by following each journey.
fn outcomes_by_hand(riders: [List<route.Count>], at: Size) -> Text {
  n = riders.size
  var loads = List.filled(n, 0), before = 0, after = 0, changing = 0
  for from in 0..n {
    for to in from + 1..n {
      count = riders[from][to]
      for link in from..to { loads[link] += count }
      if to <= at {
        before += count
      } else if from >= at {
        after += count
      } else {
        changing += count
      }
    }
  }

  lead = (loads[..at].max() else 0) - (loads[at..].max() else 0)
  (less, longer) = if lead > 0 {
    (before, after)
  } else if lead < 0 {
    (after, before)
  } else {
    (0, 0)
  }

  "{less} {longer} {changing}"
}

test "wherever the list has scrolled to, each stop has its own outcomes" {
  typed = invented_route(1, 30, 900, 10)
  riders = estimate.estimate(typed).accepted.riders
  var desk = open(typed)
  _ = desk.press("\t\t")
  for selected, stop in typed.stops {
    screen = desk.press("")
    for line in screen.lines() {
      words = line.words().list()
      at = (words.first()?.to_int() else continue) - 1
      expect words[1] == typed.stops[at].name
      expect if at is 0 | 29 {
        words.size == 2
      } else {
        words[2..5].join(" ") == outcomes_by_hand(riders, at)
      }
    }

    expect screen.contains("\n{selected + 1} {stop.name}") and desk.highlights() == ["{stop.name}"]
    _ = desk.press(down)
  }
}

test "marking a split shows who gains and who loses" {
  var desk = open(busy_start_route())
  expect desk.press("\t\t{down}m").contains("""
    Today The whole route 135 120
    Gain A to B 90 120 80% more
    Lose B to D 15 40 40% fewer
    Lose Must change buses 30
    [20] surveyed and ~10 estimated, led by:
    [20] A to D
    ~10 A to C
    """)
}

test "the split is marked from any screen, and the same key clears it" {
  var desk = open(busy_start_route())
  screen = desk.press("{"\t".repeat(each(0..3))}{down}m")
  expect screen.contains("Split at B (stop 2): 30 of 135 riders would change buses.")
  expect screen.contains("2◆B")
  expect not desk.press("m").contains("Split at")
}

test "the route can't be split at its end, and trying keeps the mark" {
  var desk = open(busy_start_route())
  expect desk.press("{down}m{up}m").contains("between its first and last")
  expect desk.state.study.route.split == 1
}

test "nothing is compared while the counts conflict" {
  var desk = open(busy_start_route())
  screen = desk.press("{down}m11\r\t\t")
  expect screen.contains("once the counts are reconciled") and not screen.contains("would change")
}

test "while the counts conflict, the screen still says where the mark has moved to" {
  var desk = open(busy_start_route())
  expect desk.press("{down}m11\r\t\t").contains("Split at B (stop 2)")
  expect desk.press("{down}m").contains("Split at C (stop 3)")
}

test "the table underlines the journeys that the split breaks" {
  var desk = open(busy_start_route())
  _ = desk.press("{down}m\t")
  runs = desk.frame().runs().flat_map(row => row)
  cells = runs.filter(run => run.text.starts_with("~") or run.text.starts_with("["))
  expect cells.filter(run => run.style.underline).map(run => run.text.trim()) == ["~10", "[20]"]
}

test "a comparison can't be saved without a mark, or while the counts conflict" {
  var desk = open(busy_start_route())
  expect desk.press("s").contains("Mark a split with m")
  expect desk.press("{down}ms").contains("Saved the comparison")
  expect desk.press("11\rs").contains("Reconcile the counts before")
}

test "at 50 columns, the example's split keeps its figures whole" {
  var desk = open(Route.new(), (50, 24))
  screen = desk.press("e\t\t{down.repeat(6)}m")
  expect screen.contains("[24] surveyed and ~333 estimated") and screen.contains("Split at AIIMS")
}

test "on a short screen, the comparison doesn't hide that saving failed" {
  var desk = open(Route.new(), (80, 15))
  _ = desk.press("e\t\t{down.repeat(6)}m")
  desk.state.save_route((_, _) => fail CantSave { reason: "the disk is full" })
  expect desk.press("").contains("Not saved: the disk is full")
}

test "on a short screen, the comparison leaves the selected stop in sight" {
  var desk = open(busy_start_route(), (80, each(10..=24)))
  expect desk.press("\t\t{down}m{down}").contains("3 C 105 5 25") and desk.highlights() == ["C"]
}

test "the split follows the balanced counts" {
  var desk = open(with_balancing(route_of(short_exit_counts)))
  screen = desk.press("\t\t{down}m")
  expect screen.contains("30 of 100 riders would change buses")
  expect screen.contains("Today The whole route 100 60")
}
