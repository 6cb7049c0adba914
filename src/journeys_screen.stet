// The triangle of journeys, with a row for each boarding stop and a column for each exit.
import extra/term_ui as ui
import extra/tui { Frame, Style }
import ./app { App }
import ./drawing {
  count_style, figure_style, muted, name_column, plain, put_left, put_right, put_stop, shorten,
  strong, widest, window,
}
import ./route { Journey, Side }
import ./study { Study }
import ./typing

const name_width = 15
const min_cell_width = 6

// A cell may have a survey's brackets, and has a gap before it.
const cell_margin = " []".size

// The exits' numbers and names are above the table. Off, the loads and the selection are below it.
const header_rows = 2
const footer_rows = 3

pub fn handle_keys(edit state: App) {
  if not state.study.route.is_journey(state.journey) { return }

  if ui.is_pressed(:enter, help: "lock") { state.ask_for_survey("") }
  if ui.is_pressed(:char('d'), help: "unlock") or ui.is_pressed(:delete) { state.unlock() }
  typing.on_number_key(key => state.ask_for_survey(key))
}

// Where the table's columns go, and which part of it is in sight.
data Layout {
  name_at: Size,
  // The first cell starts here, after On and a gap.
  cells_at: Size,
  cell_width: Size,
  // The boarding stops `top..bottom` have rows, and the exits `left..right` have columns.
  top: Size,
  bottom: Size,
  left: Size,
  right: Size,
}

fn Layout.row_of(self, from: Size) -> Int { header_rows + from - @top }
fn Layout.off_row(self) -> Int { @row_of(@bottom) }
fn Layout.load_row(self) -> Int { @off_row() + 1 }
fn Layout.on_end(self) -> Int { @cells_at - 1 }
fn Layout.cell_end(self, to: Size) -> Int { @cells_at + (to - @left + 1) * @cell_width }

// A cell's last column is for a closing bracket, so its digits and its headings end before that.
fn Layout.digits_end(self, to: Size) -> Int { @cell_end(to) - 1 }

fn fit_layout(frame: Frame, state: App, loads: [Int]) -> Layout {
  // No estimate has more digits than its stops' counts.
  in_use = state.study.in_use()
  digits = widest(
    in_use.stops.map(stop => Int(max(stop.on, stop.off)))
      + in_use.surveys.map((_, riders) => Int(riders))
      + loads
  )
  cell_width = max(digits + cell_margin, min_cell_width)

  // On has a gap on each side, and with balancing on, room for a star.
  on_margin = if state.study.route.is_balancing { " * ".size } else { "  ".size }
  name_at = name_column(in_use)
  cells_at = name_at + name_width + digits + on_margin

  // Nobody rides from the last stop or to the first, so those have no row and no column. The
  // screen's last column is kept for the arrow that says there's more.
  count = in_use.stops.size - 1
  (top, bottom) = window(count, state.journey.from, frame.rows - header_rows - footer_rows)
  (first, end) = window(count, state.journey.to - 1, (frame.columns - 1 - cells_at) / cell_width)
  Layout { name_at, cells_at, cell_width, top, bottom, left: first + 1, right: end + 1 }
}

pub fn draw(edit frame: Frame, state: App) {
  stop_count = state.study.route.stops.size
  if stop_count < 2 {
    return frame.put(0, 0, "Add at least two stops under Counts.", plain)
  }

  loads = state.study.in_use().loads()
  layout = fit_layout(frame, state, loads)
  draw_labels(edit frame, layout, stop_count)
  draw_origins(edit frame, layout, state)
  draw_exits(edit frame, layout, state)
  draw_cells(edit frame, layout, state)
  draw_totals(edit frame, layout, state.study, loads)

  // On a screen that's too short for it, this would cover part of the table.
  last_y = frame.rows - 1
  if last_y > layout.load_row() {
    put_left(edit frame, 0, last_y, describe_selection(state), plain)
  }
}

fn draw_labels(edit frame: Frame, layout: Layout, stop_count: Size) {
  frame.put(layout.name_at, 0, "To", muted)
  frame.put(layout.name_at, 1, "From", muted)
  put_right(edit frame, layout.on_end(), 1, "On", muted)
  frame.put(layout.name_at, layout.off_row(), "Off", muted)
  frame.put(layout.name_at, layout.load_row(), "Load arriving", muted)
  if layout.left > 1 { frame.put(layout.cells_at, 0, "‹", strong) }
  if layout.right < stop_count { frame.put(frame.columns - 1, 0, "›", strong) }
}

fn draw_origins(edit frame: Frame, layout: Layout, state: App) {
  current = state.study
  for from in layout.top..layout.bottom {
    y = layout.row_of(from)
    put_stop(edit frame, y, current.route, from, name_width, heading(from == state.journey.from))
    put_count(edit frame, layout.on_end(), y, current, from, :on)
  }
}

fn draw_exits(edit frame: Frame, layout: Layout, state: App) {
  for to in layout.left..layout.right {
    name = shorten(state.study.route.stops[to].name, layout.cell_width - 1)
    put_right(edit frame, layout.digits_end(to), 0, "{to + 1}", muted)
    put_right(edit frame, layout.digits_end(to), 1, name, heading(to == state.journey.to))
  }
}

fn draw_cells(edit frame: Frame, layout: Layout, state: App) {
  for to in layout.left..layout.right {
    for from in layout.top..min(layout.bottom, to) {
      draw_cell(edit frame, layout.cell_end(to), layout.row_of(from), state, Journey { from, to })
    }
  }
}

fn draw_totals(edit frame: Frame, layout: Layout, current: Study, loads: [Int]) {
  for to in layout.left..layout.right {
    put_count(edit frame, layout.digits_end(to), layout.off_row(), current, to, :off)
    put_right(edit frame, layout.digits_end(to), layout.load_row(), "{loads[to - 1]}", plain)
  }
}

fn put_count(edit frame: Frame, end: Int, y: Int, current: Study, at: Size, side: Side) {
  put_right(edit frame, end, y, current.count(at, side).text(), count_style(current, at, side))
}

fn heading(is_selected: Bool) -> Style { Style { bold: is_selected, underline: is_selected } }

// The digits line up, whether or not there's a closing bracket after them. A journey that the split
// would break is underlined.
fn draw_cell(edit frame: Frame, end: Int, y: Int, state: App, journey: Journey) {
  (text, style) = match state.study.figure(journey) {
    some(figure) => (figure.text(), figure_style(figure))
    none => ("?", muted)
  }

  padded = if text.ends_with("]") { text } else { "{text} " }
  is_broken = state.study.route.split is some(at) and journey.passes(at)
  put_right(edit frame, end, y, padded, Style {
    ..style,
    underline: is_broken,
    reverse: journey == state.journey,
  })
}

fn describe_selection(state: App) -> Text {
  (current, journey) = (state.study, state.journey)
  known = match current.figure(journey) {
    some(figure) if figure is :surveyed(_) => "{figure.text()} surveyed and locked"
    some(figure) => "{figure.text()} estimated"
    none => "No estimate"
  }

  "{known}: {current.route.label(journey.from)} to {current.route.label(journey.to)}"
}
