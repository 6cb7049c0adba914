// A plain model of what each key and paste does to the route and the selection, and a check that
// types the same at the interface. It shares no code with them.
import ./keyboard { Step, down, escape, open, page_down, page_up, paste, shift_tab, up }
import ./route { Journey, Route, Stop }

// Surveys and the split name their stops by id, so they don't have to be moved as the real ones do.
data Entry { id: Int, name: Text, on: Int = 0, off: Int = 0 }

data ModelRoute {
  entries: List<Entry>,
  surveys: Map<(Int, Int), Int>,
  split: Int?,
  is_balancing: Bool,
}

data Model {
  route: ModelRoute,
  past: List<ModelRoute> = [],
  screen: Int = 0,
  row: Int = 0,
  is_on_exits: Bool = false,
  from: Int = 0,
  to: Int = 1,
}

fn model_of(typed: Route, ids: [Int]) -> ModelRoute {
  var modeled = ModelRoute {
    entries: [],
    surveys: Map(),
    split: typed.split.map(at => ids[at]),
    is_balancing: typed.is_balancing,
  }

  for at, Stop { name, on, off } in typed.stops {
    modeled.entries.push(Entry { id: ids[at], name, on, off })
  }

  for journey, riders in typed.surveys {
    modeled.surveys[(ids[journey.from], ids[journey.to])] = riders
  }

  modeled
}

fn ModelRoute.ids(self) -> List<Int> { @entries.map(entry => entry.id) }

fn ModelRoute.count_named(self, name: Str) -> Int { @entries.count(entry => entry.name == name) }

fn ModelRoute.is_on_the_way(self, id: Int) -> Bool {
  @ids().find(id) is some(at) and at != 0 and at != @entries.size - 1
}

// How many rows down and columns right a step moves the selection.
table movement(step: Step) -> (Int, Int) {
  :go_up     => (-1, 0)
  :go_down   => (1, 0)
  :go_left   => (0, -1)
  :go_right  => (0, 1)
  :page_back => (-10, 0)
  :page_on   => (10, 0)
  :go_home   => (-999, -999)
  :go_to_end => (999, 999)
  else       => (0, 0)
}

fn Model.perform(edit self, step: Step) {
  before = @route
  match step {
    :next_screen => @screen = (@screen + 1) % 3
    :undo => if @past.pop() is some(earlier) { @route = earlier }
    :balance => @route.is_balancing = not @route.is_balancing
    :mark => @mark(if @screen == 1 { @from } else { @row })
    else => if @screen == 0 { @edit_counts(step) } else if @screen == 1 { @edit_surveys(step) }
  }

  if step is not :undo and @route != before { @past.push(before) }
  (rows, columns) = movement(step)
  @move(rows, columns)
}

fn Model.move(edit self, rows: Int, columns: Int) {
  if @screen == 1 { (@from, @to) = (@from + rows, @to + columns) } else { @row += rows }
  if @screen == 0 and columns != 0 { @is_on_exits = columns > 0 }

  n = @route.entries.size
  @row = max(min(@row, n - 1), 0)
  @from = max(min(@from, n - 2), 0)
  @to = max(min(@to, n - 1), @from + 1)
}

fn Model.mark(edit self, at: Int) {
  id = @route.entries.get(at)?.id else return
  if @route.split == id {
    @route.split = none
  } else if @route.is_on_the_way(id) {
    @route.split = id
  }
}

fn Model.edit_counts(edit self, step: Step) {
  n = @route.entries.size
  if n == 0 and step is not :add { return }
  match step {
    :add => @add(min(@row + 1, n), "X")
    :insert => @add(@row, "Y")
    :rename => @route.entries[@row].name += "Z"
    :type_zero => @count(0)
    :type_three => @count(3)
    :type_twelve => @count(12)
    :delete => {
      id = @route.entries[@row].id
      if @route.surveys.any((ends, _) => ends.0 == id or ends.1 == id) { return }
      @route.entries.remove(@row)
      if @route.split is some(marked) and not @route.is_on_the_way(marked) { @route.split = none }
    }
    else => {}
  }
}

fn Model.add(edit self, at: Int, name: Str) {
  @route.entries.insert(at, Entry { id: (@route.ids().max() else 0) + 1, name })
  (@row, @is_on_exits) = (at, false)
}

fn Model.count(edit self, riders: Int) {
  if not @is_on_exits {
    @route.entries[@row].on = riders
    @is_on_exits = true
    return
  }

  @route.entries[@row].off = riders
  if @row + 1 < @route.entries.size { (@row, @is_on_exits) = (@row + 1, false) }
}

fn Model.edit_surveys(edit self, step: Step) {
  if @route.entries.size < 2 { return }
  ends = (@route.entries[@from].id, @route.entries[@to].id)
  match step {
    :type_zero => _ = @route.surveys.get_or_insert(ends, 0)
    :type_three => _ = @route.surveys.get_or_insert(ends, 3)
    :type_twelve => _ = @route.surveys.get_or_insert(ends, 12)
    :delete => _ = @route.surveys.swap_remove(ends)
    else => {}
  }
}

// A line of a pasted sheet. The names are few, so that they often repeat or are on the route.
pub type Letter = Int where 0 <= it < 5
pub data Line { letter: Letter, on: u8, off: u8 }

fn Line.name(self) -> Text { ["A", "B", "C", "X", "Y"][@letter] }

fn Model.paste(edit self, lines: [Line]) {
  if @screen != 0 or lines.is_empty() { return }
  var pasted = ModelRoute { ..@route, entries: [] }, unmatched = copy @route.entries
  for at, line in lines {
    id = match unmatched.find_where(entry => entry.name == line.name()) {
      some(first) => unmatched.remove(first).id
      none => (@route.ids().max() else 0) + 1 + at
    }

    pasted.entries.push(Entry { id, name: line.name(), on: line.on, off: line.off })
  }

  // These are the stops whose name is now on more or fewer stops than it was.
  recounted = @route.entries
    .filter(entry => pasted.count_named(entry.name) != @route.count_named(entry.name))
    .map(entry => entry.id)
  if pasted.split is some(marked) and recounted.has(marked) { pasted.split = none }
  for (from, to), _ in pasted.surveys {
    if recounted.has(from) or recounted.has(to) { return }
    start = pasted.ids().find(from) else return
    if not pasted.ids()[start..].has(to) { return }
  }

  if pasted.split is some(marked) and not pasted.is_on_the_way(marked) { pasted.split = none }
  @past.push(replace(edit @route, pasted))
  (@row, @is_on_exits) = (0, false)
  @move(0, 0)
}

// A key that's pressed after a number. `steps` is what it does if that didn't open a prompt.
pub table Ending | key: Str  | steps: List<Step> {
  tab            | "\t"      | [:next_screen]
  back_tab       | shift_tab | [:next_screen, :next_screen]
  above          | up        | [:go_up]
  below          | down      | [:go_down]
  page_above     | page_up   | [:page_back]
  page_below     | page_down | [:page_on]
}

fn Model.type_twelve(edit self, ending: Ending) {
  ids = @route.ids()
  opens_prompt = match @screen {
    0 => ids.size > 0
    1 => ids.size > 1 and not @route.surveys.has((ids[@from], ids[@to]))
    else => false
  }

  if not opens_prompt {
    for step in ending.steps { @perform(step) }
    return
  }

  typed_in = (@row, @is_on_exits)
  @perform(:type_twelve)
  if ending is :tab and @screen == 1 { @perform(:go_right) }
  if ending is :above | :below {
    (@row, @is_on_exits) = typed_in
    @perform(ending.steps[0])
  }
}

pub type Input = keys(Step) | twelve(Ending) | paste(List<Line>)

pub fn check_against_model(original: Route, inputs: [Input]) {
  var desk = open(original), file = original
  var model = Model { route: model_of(original, List.filled_by(original.stops.size, at => at)) }
  for input in inputs.first_items(60) {
    match input {
      :keys(step) => {
        _ = desk.press(step.keys + escape)
        model.perform(step)
      }
      :twelve(ending) => {
        _ = desk.press("12{ending.key}")
        model.type_twelve(ending)
      }
      :paste(lines) => {
        _ = desk.press(paste(lines.map(line => "{line.name()}\t{line.on}\t{line.off}\r").join("")))
        model.paste(lines)
      }
    }

    // This saves only when it's due, as main does.
    if desk.state.saving is :due { desk.state.save_route((typed, _) => file = typed) }
    expect file == desk.state.study.route and file.stops.size == model.route.entries.size
    expect model_of(file, model.route.ids()) == model.route
    expect desk.state.row == model.row and (desk.state.side is :off) == model.is_on_exits
    expect desk.state.journey == Journey { from: model.from, to: model.to }
    expect Int(desk.state.screen) == model.screen and desk.state.prompt is none
  }
}
