// Pastes sheets at the interface. In these, → stands for a tab and " / " for the end of a line.
import ./app { App }
import ./fixtures {
  invented_route, plain_names, plain_route, route_of, short_exit_counts, with_names,
}
import ./keyboard { Desk, Step, ctrl_u, down, end, escape, home, open, paste, right, shift_tab }
import ./model { Input, Line, check_against_model }
import ./route { Count, Journey, Route, Stop }

const plain_sheet = "Ashram→50→0 / AIIMS→30→20 / Saket→20→30 / Mehrauli→0→50"
const sheet_without_aiims = "Ashram→40→0 / Saket→20→10 / Mehrauli→0→50"
const ring_sheet = "ISBT→10→0 / Red Fort→5→4 / Delhi Gate→3→2 / Red Fort→2→6 / ISBT→0→8"
const ring_sheet_less_a_visit = "ISBT→10→0 / Delhi Gate→3→2 / Red Fort→2→6 / ISBT→0→7"

fn sheet(lines: Str, ending: Str = "\n") -> Text {
  paste(lines.replace(" / ", ending).replace("→", "\t"))
}

fn desk_with(lines: Str) -> Desk {
  var desk = open(Route.new())
  _ = desk.press(sheet(lines))
  desk
}

// Goes from Counts to Journeys and back, to lock the earliest journey between stops of these names.
fn lock(edit desk: Desk, origin: Str, destination: Str, riders: Count) {
  stops = desk.state.study.route.stops
  from = stops.find_where(stop => stop.name == origin) else panic("the origin isn't a stop")
  between = stops[from + 1..].find_where(stop => stop.name == destination)
    else panic("the destination isn't a later stop")
  _ = desk.press("\t{home}{down.repeat(from)}{right.repeat(between)}{riders}\r{shift_tab}")
  expect desk.state.study.route.surveys.get(Journey { from, to: from + 1 + between }) == riders
}

fn text_of(route: Route) -> Text {
  route.stops.map(stop => "{stop.name}→{stop.on}→{stop.off}").join(" / ")
}

fn typed(desk: Desk) -> Text { text_of(desk.state.study.route) }

fn undone(state: App) -> Route {
  var earlier = copy state
  earlier.undo()
  earlier.study.route
}

// Pastes a sheet that has to change nothing and add nothing to undo. Returns the screen as one
// line.
fn refusal_of(edit desk: Desk, lines: Str) -> Text {
  before = desk.state
  screen = desk.press(sheet(lines))
  expect desk.state.study.route == before.study.route and undone(desk.state) == undone(before)
  screen.replace("\n", " ")
}

test "a sheet is pasted into an empty route, and one u empties it again" {
  var desk = open(Route.new())
  expect desk.press(sheet(plain_sheet)).contains("\nPasted 4 stops. Press u to undo.\n")
  expect desk.state.study.route == plain_route()
    and desk.state.study.route.loads() == [50, 60, 50, 0]
  expect desk.press("\t").contains("1 Ashram 50 ~20 ~15 ~15\n")
  _ = desk.press("u")
  expect desk.state.study.route == Route.new()
}

test "a sheet gives the same route whatever its line ends, blank lines, spaces and empty zeros" {
  lines = each(
    plain_sheet,
    "Ashram→50→0 / AIIMS→30→20 /  / →→ / Saket→20→30 / Mehrauli→0→50 / ",
    "Ashram→50→ /  AIIMS → 30 →20 / Saket→20→30 / Mehrauli→→50",
  )

  var desk = open(Route.new())
  expect desk.press(sheet(lines, each("\n", "\r", "\r\n"))).contains("Pasted 4 stops.")
  expect typed(desk) == plain_sheet
}

test "a paste selects the first stop's On, wherever the selection was" {
  var desk = desk_with(plain_sheet)
  expect desk.press(end + sheet(sheet_without_aiims)).contains("Pasted 3 stops.")
  expect typed(desk) == sheet_without_aiims and desk.highlights() == ["40"]
  expect desk.press(sheet("Depot→1→2")).contains("Pasted 1 stop. Press u to undo.")
}

test "a lock and the split follow their stops past a new one" {
  var desk = desk_with(plain_sheet)
  _ = desk.press("{down}m")
  lock(edit desk, "Ashram", "Saket", 12)
  screen =
    desk.press(sheet("Ashram→50→0 / Moolchand→10→0 / AIIMS→30→20 / Saket→20→30 / Mehrauli→0→60"))

  expect desk.state.study.route.loads() == [50, 60, 70, 60, 0]
  expect screen.contains("Split at AIIMS (stop 3): 40 of 110 riders would change buses.")
  expect desk.press("\t").contains("1 Ashram 50 ~0 ~17 [12] ~21\n")
}

test "the split goes with its stop, and one u brings both back" {
  var desk = desk_with(plain_sheet)
  _ = desk.press("{down}m")
  before = desk.state.study.route
  expect not desk.press(sheet(sheet_without_aiims)).contains("Split at")
    and typed(desk) == sheet_without_aiims
  expect desk.press("\t").contains("1 Ashram 40 ~10 ~30\n")
  expect desk.press("u").contains("Split at AIIMS (stop 2)") and desk.state.study.route == before
}

test "pasted counts needn't agree, and balancing stays as it was" {
  lines = text_of(with_names(route_of(short_exit_counts), plain_names))
  var plain = desk_with(plain_sheet), balanced = desk_with(plain_sheet)
  expect plain.press(sheet(lines)).contains("100 got on but 90 got off")
  screen = balanced.press("b" + sheet(lines))
  rows = ["1 Ashram 50 0 ", "2 AIIMS 30 *20 (18)", "3 Saket 20 *30 (27)", "4 Mehrauli 0 *50 (45)"]
  expect screen.contains("Balancing is on") and rows.all(row => screen.contains(row))
  expect typed(plain) == lines and typed(balanced) == lines
}

test "on a ring route, a lock stays with the second stop of a name" {
  var desk = desk_with("ISBT→10→0 / Red Fort→5→4 / ISBT→0→11")
  lock(edit desk, "Red Fort", "ISBT", 5)
  screen = desk.press(sheet("ISBT→20→0 / Red Fort→5→8 / Delhi Gate→0→7 / ISBT→0→10") + "\t")
  expect screen.contains("1 ISBT 20 ~8 ~7 ~5\n2 Red Fort 5 ~0 [5]\n")
}

test "a bad sheet is refused with its reason, and adds nothing to undo" {
  (lines, reason) = each(
    ("Stop→On→Off / Ashram→50→0", "line 1 has a bad count under On."),
    ("Ashram→50→0 /  / AIIMS→1,200→20", "line 3 has a bad count under On."),
    ("Ashram→50→-1", "line 1 has a bad count under Off."),
    ("Ashram→50→0 / AIIMS→30", "line 2 has too few cells."),
    ("1→Ashram→50→0", "line 1 has too many cells."),
    ("→5→0", "line 1 has no name"),
    (" /  / ", "the sheet has no stops."),
    ("", "the sheet has no stops."),
    ("\u{feff}", "the sheet has no stops."),
  )

  var desk = desk_with(plain_sheet)
  expect desk.press(end + sheet(lines)).contains("Nothing was pasted: {reason}")
  expect typed(desk) == plain_sheet and desk.state.row == 3 and desk.state.side is :off
  expect desk.press("u").contains("Undid") and desk.state.study.route == Route.new()
}

test "a sheet that would lose a lock is refused, until that's unlocked" {
  (lines, reason) = each(
    (sheet_without_aiims, "leaves out AIIMS (stop 2)"),
    ("Ashram→5→0 / Aiims→0→5", "leaves out AIIMS (stop 2)"),
    ("AIIMS→5→0 / Saket→0→5", "leaves out Ashram (stop 1)"),
    ("AIIMS→5→0 / Ashram→0→5", "has those stops the other way round"),
  )

  var desk = desk_with(plain_sheet)
  lock(edit desk, "Ashram", "AIIMS", 20)
  before = desk.state.study.route
  expect desk.press(sheet(lines))
    .replace("\n", " ")
    .contains(
      "Nothing was pasted: the journey from Ashram (stop 1) to AIIMS (stop 2) is locked, "
        + "and the sheet {reason}. Unlock it first."
    )
  expect desk.state.study.route == before
  _ = desk.press("\td{shift_tab}")  // The locked journey is still selected, so d unlocks it.
  expect desk.press(sheet(lines)).contains("Pasted") and typed(desk) == lines
}

test "a sheet that drops a visit to a locked stop is refused, but another stop may go" {
  var desk = desk_with(ring_sheet)
  lock(edit desk, "ISBT", "Red Fort", 4)
  expect refusal_of(edit desk, ring_sheet_less_a_visit).contains(
    "Nothing was pasted: the journey from ISBT (stop 1) to Red Fort (stop 2) is locked, "
      + "and the sheet changes how many stops are named Red Fort. Unlock it first."
  )

  expect desk.press(sheet("ISBT→10→0 / Red Fort→5→4 / Red Fort→2→6 / ISBT→0→7")).contains("Pasted")
  expect desk.press("\t").contains("1 ISBT 10 [4] ")
}

test "a sheet that adds a visit to a locked stop is refused, but another stop may repeat" {
  var desk = desk_with(plain_sheet)
  lock(edit desk, "Ashram", "Saket", 12)
  expect refusal_of(edit desk, plain_sheet.replace("AIIMS", "Saket→0→0 / AIIMS")).contains(
    "the journey from Ashram (stop 1) to Saket (stop 3) is locked, "
      + "and the sheet changes how many stops are named Saket."
  )

  expect desk.press(sheet(plain_sheet.replace("Mehrauli", "AIIMS→0→0 / Mehrauli")))
    .contains("Pasted 5 stops.")
  expect desk.press("\t").contains("1 Ashram 50 ~20 [12] ")
}

test "a sheet that drops a visit to the marked stop clears the split, and one u brings it back" {
  var desk = desk_with(ring_sheet)
  _ = desk.press("{down}m")
  expect not desk.press(sheet(ring_sheet_less_a_visit)).contains("Split at")
  expect typed(desk) == ring_sheet_less_a_visit
  expect desk.press("u").contains("Split at Red Fort (stop 2)") and typed(desk) == ring_sheet
}

test "a byte-order mark before a sheet isn't part of its first name" {
  var desk = desk_with(plain_sheet)
  lock(edit desk, "Ashram", "Saket", 12)
  expect desk.press(sheet("\u{feff}{plain_sheet}")).contains("Pasted 4 stops.")
  expect typed(desk) == plain_sheet and desk.press("\t").contains("1 Ashram 50 ~20 [12] ")
}

test "a name that was saved with a byte-order mark matches the sheet's once it's retyped" {
  var saved = copy desk_with(plain_sheet).state.study.route
  saved.replace_stop(0, Stop { ..saved.stops[0], name: "\u{feff}Ashram" })
  var desk = open(saved)
  lock(edit desk, "\u{feff}Ashram", "Saket", 12)
  expect refusal_of(edit desk, "\u{feff}{plain_sheet}").contains("leaves out")
  expect desk.press("r{ctrl_u}Ashram\r" + sheet("\u{feff}{plain_sheet}"))
    .contains("Pasted 4 stops.")
  expect desk.press("\t").contains("1 Ashram 50 ~20 [12] ")
}

fn numbered_stops(count: Size) -> List<Text> { List.filled_by(count, at => "S{at + 1}→0→0") }

test "a sheet of 500 stops is taken, since skipped lines don't count" {
  var desk = desk_with(plain_sheet)
  expect desk.press(sheet(numbered_stops(500).join(" /  / ") + " /  / "))
    .contains("Pasted 500 stops.")
}

test "a sheet of 501 stops is refused, with its size and the limit" {
  var desk = desk_with(plain_sheet)
  _ = desk.press(each("b", ""))
  expect refusal_of(edit desk, numbered_stops(501).join(" /  / "))
    .contains("Nothing was pasted: the sheet has 501 stops, and 500 is the most.")
}

test "a bad line is reported ahead of a sheet's size, and a lock after it" {
  var desk = desk_with(plain_sheet)
  lock(edit desk, "Ashram", "AIIMS", 20)
  lines = numbered_stops(600).join(" / ")
  expect refusal_of(edit desk, "{lines} / Total").contains("line 601 has too few cells.")
  expect refusal_of(edit desk, lines).contains("the sheet has 600 stops")
}

test "after a sheet that matches the route, u doesn't take back an earlier edit" {
  var desk = desk_with(plain_sheet)
  lock(edit desk, "Ashram", "AIIMS", 20)
  before = desk.state.study.route
  expect desk.press(sheet(plain_sheet)).contains("Pasted 4 stops. Press u to undo.")
  expect desk.press("u").contains("Undid") and desk.state.study.route == before
}

test "a paste into a prompt is just its answer" {
  var desk = desk_with(plain_sheet)
  expect not desk.press("\r{paste("55")}\r").contains("asted")
  expect typed(desk) == plain_sheet.replace("Ashram→50", "Ashram→55")
  _ = desk.press("u{each("a", "r", "\r")}{sheet(sheet_without_aiims)}{escape}")
  expect typed(desk) == plain_sheet
}

test "a paste over the help, on Journeys or on Split does nothing" {
  var desk = desk_with(plain_sheet), unpasted = desk_with(plain_sheet)
  keys = each("?", "\t", "\t\t")
  expect desk.press(keys + sheet(each(sheet_without_aiims, "55"))) == unpasted.press(keys)
  expect typed(desk) == plain_sheet
}

test "the welcome and the help mention pasting, and fit 80 by 24" {
  var desk = open(Route.new())
  welcome = desk.press(each("", "b") + each("", sheet("Stop→On→Off")))
  expect welcome.contains(
    "Or paste three columns from a spreadsheet: each stop's name, On and Off."
  )
  help = desk.press("?")
  expect help.contains("Paste Replace the stops with a spreadsheet's name, On and Off")
  expect help.contains("Go to the next screen") and help.contains("close")
  expect not welcome.contains("…") and not help.contains("…")
}

test "each paste changes just what it should, whatever is typed around it" (
  seed: u64,
  size: u8,
  rounds: List<(List<Step>, List<Line>)>,
) {
  var inputs = List<Input>()
  for (steps, lines) in rounds {
    inputs.extend(steps.first_items(6).map(step => Input.keys(step)))
    inputs.push(:paste(lines.first_items(10)))
  }

  check_against_model(invented_route(seed, size % 4, 20, 30), inputs)
}

// The bits of `code` say which lines are named A, and which B.
fn lines_of_two_names(size: Size, code: Size) -> List<Line> {
  List.filled_by(size, at => Line { letter: code / 2.pow(at) % 2, on: u8(at), off: 1 })
}

test "every short sheet of two names moves a lock and the split as it should, or is refused" {
  var original = Route.new()
  original.replace_stops(["A", "B", "A", "B"].map(name => Stop { name })[..])
  from = each(0..3)
  original.lock(Journey { from, to: each(from + 1..4) }, 1)
  original.mark_split(each(1, 2))
  size = each(1..=5)
  check_against_model(original, [
    :paste(lines_of_two_names(size, each(0..2.pow(size)))),
    :keys(:undo),
  ])
}
