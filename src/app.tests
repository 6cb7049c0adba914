// Types at the interface, and compares the route after each key with a plain model of it.
import ./fixtures { invented_route, route_of }
import ./keyboard {
  Step, backspace, down, escape, home, open, page_down, page_up, paste, right, shift_tab, up,
}

// Surveys and the split name their stops by id, so they don't have to be moved as the real ones do.
data Entry { id: Int, name: Text, on: Int = 0, off: Int = 0 }
data Sheet { entries: List<Entry>, surveys: Map<(Int, Int), Int>, split: Int?, is_balancing: Bool }

data Model {
  sheet: Sheet,
  past: List<Sheet> = [],
  screen: Int = 0,
  row: Int = 0,
  is_on_exits: Bool = false,
  from: Int = 0,
  to: Int = 1,
}

fn sheet_of(typed: Route, ids: [Int]) -> Sheet {
  var sheet = Sheet {
    entries: [],
    surveys: Map(),
    split: typed.split.map(at => ids[at]),
    is_balancing: typed.is_balancing,
  }

  for at, Stop { name, on, off } in typed.stops {
    sheet.entries.push(Entry { id: ids[at], name, on, off })
  }

  for journey, riders in typed.surveys {
    sheet.surveys[(ids[journey.from], ids[journey.to])] = riders
  }

  sheet
}

fn Sheet.ids(self) -> List<Int> { @entries.map(entry => entry.id) }

fn Sheet.count_named(self, name: Str) -> Int { @entries.count(entry => entry.name == name) }

fn Sheet.is_on_the_way(self, id: Int) -> Bool {
  @ids().find(id) is some(at) and at != 0 and at != @entries.size - 1
}

// How many rows down and columns right a step moves the selection.
table movement(step: Step) -> (Int, Int) {
  :go_up     => (-1, 0)
  :go_down   => (1, 0)
  :go_left   => (0, -1)
  :go_right  => (0, 1)
  :page_back => (-10, 0)
  :page_on   => (10, 0)
  :go_home   => (-999, -999)
  :go_to_end => (999, 999)
  else       => (0, 0)
}

fn Model.perform(edit self, step: Step) {
  before = @sheet
  match step {
    :next_screen => @screen = (@screen + 1) % 3
    :undo => if @past.pop() is some(earlier) { @sheet = earlier }
    :balance => @sheet.is_balancing = not @sheet.is_balancing
    :mark => @mark(if @screen == 1 { @from } else { @row })
    else => if @screen == 0 { @edit_counts(step) } else if @screen == 1 { @edit_surveys(step) }
  }

  if step is not :undo and @sheet != before { @past.push(before) }
  (rows, columns) = movement(step)
  @move(rows, columns)
}

fn Model.move(edit self, rows: Int, columns: Int) {
  if @screen == 1 { (@from, @to) = (@from + rows, @to + columns) } else { @row += rows }
  if @screen == 0 and columns != 0 { @is_on_exits = columns > 0 }

  n = @sheet.entries.size
  @row = max(min(@row, n - 1), 0)
  @from = max(min(@from, n - 2), 0)
  @to = max(min(@to, n - 1), @from + 1)
}

fn Model.mark(edit self, at: Int) {
  id = @sheet.entries.get(at)?.id else return
  if @sheet.split == id {
    @sheet.split = none
  } else if @sheet.is_on_the_way(id) {
    @sheet.split = id
  }
}

fn Model.edit_counts(edit self, step: Step) {
  n = @sheet.entries.size
  if n == 0 and step is not :add { return }
  match step {
    :add => @add(min(@row + 1, n), "X")
    :insert => @add(@row, "Y")
    :rename => @sheet.entries[@row].name += "Z"
    :type_zero => @count(0)
    :type_three => @count(3)
    :type_twelve => @count(12)
    :delete => {
      id = @sheet.entries[@row].id
      if @sheet.surveys.any((ends, _) => ends.0 == id or ends.1 == id) { return }
      @sheet.entries.remove(@row)
      if @sheet.split is some(marked) and not @sheet.is_on_the_way(marked) { @sheet.split = none }
    }
    else => {}
  }
}

fn Model.add(edit self, at: Int, name: Str) {
  @sheet.entries.insert(at, Entry { id: (@sheet.ids().max() else 0) + 1, name })
  (@row, @is_on_exits) = (at, false)
}

fn Model.count(edit self, riders: Int) {
  if not @is_on_exits {
    @sheet.entries[@row].on = riders
    @is_on_exits = true
    return
  }

  @sheet.entries[@row].off = riders
  if @row + 1 < @sheet.entries.size { (@row, @is_on_exits) = (@row + 1, false) }
}

fn Model.edit_surveys(edit self, step: Step) {
  if @sheet.entries.size < 2 { return }
  ends = (@sheet.entries[@from].id, @sheet.entries[@to].id)
  match step {
    :type_zero => _ = @sheet.surveys.get_or_insert(ends, 0)
    :type_three => _ = @sheet.surveys.get_or_insert(ends, 3)
    :type_twelve => _ = @sheet.surveys.get_or_insert(ends, 12)
    :delete => _ = @sheet.surveys.swap_remove(ends)
    else => {}
  }
}

// A line of a pasted sheet. The names are few, so that they often repeat or are on the route.
type Letter = Int where 0 <= it < 5
data Line { letter: Letter, on: u8, off: u8 }

fn Line.name(self) -> Text { ["A", "B", "C", "X", "Y"][@letter] }

fn Model.paste(edit self, lines: [Line]) {
  if @screen != 0 or lines.is_empty() { return }
  var pasted = Sheet { ..@sheet, entries: [] }, unmatched = copy @sheet.entries
  for at, line in lines {
    id = match unmatched.find_where(entry => entry.name == line.name()) {
      some(first) => unmatched.remove(first).id
      none => (@sheet.ids().max() else 0) + 1 + at
    }

    pasted.entries.push(Entry { id, name: line.name(), on: line.on, off: line.off })
  }

  // These are the stops whose name is now on more or fewer stops than it was.
  recounted = @sheet.entries
    .filter(entry => pasted.count_named(entry.name) != @sheet.count_named(entry.name))
    .map(entry => entry.id)
  if pasted.split is some(marked) and recounted.has(marked) { pasted.split = none }
  for (from, to), _ in pasted.surveys {
    if recounted.has(from) or recounted.has(to) { return }
    start = pasted.ids().find(from) else return
    if not pasted.ids()[start..].has(to) { return }
  }

  if pasted.split is some(marked) and not pasted.is_on_the_way(marked) { pasted.split = none }
  @past.push(replace(edit @sheet, pasted))
  (@row, @is_on_exits) = (0, false)
  @move(0, 0)
}

// A key that's pressed after a number. `steps` is what it does if that didn't open a prompt.
table Ending | key: Str  | steps: List<Step> {
  tab        | "\t"      | [:next_screen]
  back_tab   | shift_tab | [:next_screen, :next_screen]
  above      | up        | [:go_up]
  below      | down      | [:go_down]
  page_above | page_up   | [:page_back]
  page_below | page_down | [:page_on]
}

fn Model.type_twelve(edit self, ending: Ending) {
  ids = @sheet.ids()
  opens_prompt = match @screen {
    0 => ids.size > 0
    1 => ids.size > 1 and not @sheet.surveys.has((ids[@from], ids[@to]))
    else => false
  }

  if not opens_prompt {
    for step in ending.steps { @perform(step) }
    return
  }

  typed_in = (@row, @is_on_exits)
  @perform(:type_twelve)
  if ending is :tab and @screen == 1 { @perform(:go_right) }
  if ending is :above | :below {
    (@row, @is_on_exits) = typed_in
    @perform(ending.steps[0])
  }
}

type Input = keys(Step) | twelve(Ending) | paste(List<Line>)

fn check_against_model(original: Route, inputs: [Input]) {
  var desk = open(original), file = original
  var model = Model { sheet: sheet_of(original, List.filled_by(original.stops.size, at => at)) }
  for input in inputs.first_items(60) {
    match input {
      :keys(step) => {
        _ = desk.press(step.keys + escape)
        model.perform(step)
      }
      :twelve(ending) => {
        _ = desk.press("12{ending.key}")
        model.type_twelve(ending)
      }
      :paste(lines) => {
        _ = desk.press(paste(lines.map(line => "{line.name()}\t{line.on}\t{line.off}\r").join("")))
        model.paste(lines)
      }
    }

    // This saves only when it's due, as main does.
    if desk.state.saving is :due { desk.state.save_route((typed, _) => file = typed) }
    expect file == desk.state.study.route and file.stops.size == model.sheet.entries.size
    expect sheet_of(file, model.sheet.ids()) == model.sheet
    expect desk.state.row == model.row and (desk.state.side is :off) == model.is_on_exits
    expect desk.state.journey == Journey { from: model.from, to: model.to }
    expect Int(desk.state.screen) == model.screen and desk.state.prompt is none
  }
}

test "each key changes just what it should" (seed: u64, size: u8, steps: List<Step>) {
  check_against_model(invented_route(seed, size % 14, 20, 10), steps.map(step => Input.keys(step)))
}

test "each key that ends a number enters it and moves as it should, whatever is typed around it" (
  seed: u64,
  size: u8,
  rounds: List<(Step, Ending)>,
) {
  set_time_limit(120s)
  inputs = rounds.flat_map(((step, ending)) => [Input.keys(step), Input.twelve(ending)])
  check_against_model(
    invented_route(seed, size % 14, 20, 10),
    [Input.keys(each(:go_home, :next_screen))] + inputs,
  )
}

test "each paste changes just what it should, whatever is typed around it" (
  seed: u64,
  size: u8,
  rounds: List<(List<Step>, List<Line>)>,
) {
  var inputs = List<Input>()
  for (steps, lines) in rounds {
    inputs.extend(steps.first_items(6).map(step => Input.keys(step)))
    inputs.push(:paste(lines.first_items(10)))
  }

  check_against_model(invented_route(seed, size % 4, 20, 30), inputs)
}

// The bits of `code` say which lines are named A, and which B.
fn ring_sheet(size: Size, code: Size) -> List<Line> {
  List.filled_by(size, at => Line { letter: code / 2.pow(at) % 2, on: u8(at), off: 1 })
}

test "every short sheet of two names moves a lock and the split as it should, or is refused" {
  var original = Route.new()
  original.replace_stops(["A", "B", "A", "B"].map(name => Stop { name })[..])
  from = each(0..3)
  original.lock(Journey { from, to: each(from + 1..4) }, 1)
  original.mark_split(each(1, 2))
  size = each(1..=5)
  check_against_model(original, [:paste(ring_sheet(size, each(0..2.pow(size)))), :keys(:undo)])
}

test "Home goes to the boardings, even while there are no stops" {
  var desk = open(route_of([(0, 15)]))
  _ = desk.press("{right}d{home}u12\r")
  expect desk.state.study.route == route_of([(12, 15)])
}

test "renaming a stop keeps its counts, its locks and its mark" {
  var desk = open(route_of([(9, 0), (2, 4), (0, 7)], [(0, 1, 4)]))
  _ = desk.press("{down}mr{backspace}Ashram\r")
  renamed = desk.state.study.route
  expect renamed.stops[1] == Stop { name: "Ashram", on: 2, off: 4 }
  expect renamed.surveys == Map.of_pairs([(Journey { from: 0, to: 1 }, Count(4))])
    and renamed.split == 1
}

test "a stop can't be renamed to nothing" {
  var desk = open(route_of([(7, 0), (0, 7)]))
  expect desk.press("r{backspace} \r").contains("A stop needs a name.")
  expect desk.state.study.route == route_of([(7, 0), (0, 7)])
}

test "loading the example leaves balancing on" {
  var desk = open(Route.new())
  screen = desk.press("be")
  expect screen.contains("AIIMS") and screen.contains("Balancing is on, and changed nothing.")
}

test "b is just a letter in a stop's name" {
  var desk = open(Route.new())
  expect desk.press("aQutub\r").contains("1 Qutub") and not desk.state.study.route.is_balancing
}
