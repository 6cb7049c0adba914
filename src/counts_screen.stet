// The list of stops, with their counts and the load between each and the next.
import extra/term_ui as ui
import extra/tui { Frame, Style }
import ./app { App }
import ./changes { Reading }
import ./drawing {
  bad, bar, count_style, muted, name_column, plain, put_left, put_right, put_stop, selected_if,
  shorten, strong, widest, window,
}
import ./route { Route, Side }
import ./typing

const min_name_width = 10
const max_name_width = 24
const min_count_width = 7
const typed_heading = "(typed)"
const load_heading = "Load"

// A count may have a star, and its highlight takes in a space on each side.
const count_margin = " * ".size
const typed_margin = "()".size

const welcome = """
  Enter how many people got on and off at each stop, in the order that the
  bus calls at them, and this will estimate who went where.

  Press a to add the route's first stop, or e to try an example.
  Or paste three columns from a spreadsheet: each stop's name, On and Off.
  """

pub fn handle_keys(edit state: App) {
  ui.on_event(event => {
    :paste(text) = event else return false
    state.paste(text)
    true
  })

  stop_count = state.study.route.stops.size
  if ui.is_pressed(:char('a'), help: "add") { state.ask(:new_stop(min(state.row + 1, stop_count))) }

  if stop_count == 0 {
    if ui.is_pressed(:char('e'), help: "example") { state.load_example() }
    return
  }

  if ui.is_pressed(:char('i')) { state.ask(:new_stop(state.row)) }
  if ui.is_pressed(:char('r'), help: "rename") {
    state.ask(:name, state.study.route.stops[state.row].name)
  }

  if ui.is_pressed(:char('d'), help: "delete") { state.remove_stop() }
  if ui.is_pressed(:enter) { state.ask(:count) }
  typing.on_number_key(key => state.ask(:count, key))
}

// On, Off and the load each take `count_width`. `typed_width` is the room after On and after Off
// for what was typed, and is 0 while balancing is off.
data Columns { name_at: Size, name_width: Size, count_width: Size, typed_width: Size = 0 }

fn Columns.on_end(self) -> Int { @name_at + @name_width + @count_width }
fn Columns.off_end(self) -> Int { @on_end() + @typed_width + @count_width }
fn Columns.load_end(self) -> Int { @off_end() + @typed_width + @count_width }

data Totals { on: Reading, off: Reading }

fn fit_columns(typed: Route, totals: Totals, screen_width: Size) -> Columns {
  // No count or load has more digits than the totals.
  digits = widest([totals.on.typed, totals.on.in_use, totals.off.typed, totals.off.in_use])
  var columns = Columns {
    name_at: name_column(typed),
    name_width: max_name_width,
    count_width: max(digits + count_margin, min_count_width),
  }

  if typed.is_balancing {
    columns.typed_width = max(digits + typed_margin, typed_heading.size)

    // The names give way if need be, so that the loads stop short of the screen's last column.
    overflow = columns.load_end() - (screen_width - 1)
    columns.name_width = (max_name_width - overflow).clamp(min_name_width, max_name_width)
  }

  columns
}

pub fn draw(edit frame: Frame, state: App) {
  stop_count = state.study.route.stops.size
  if stop_count == 0 {
    for y, line in welcome.lines() { frame.put(0, y + 1, line, plain) }
    return
  }

  totals = Totals { on: state.study.total(:on), off: state.study.total(:off) }
  columns = fit_columns(state.study.route, totals, frame.columns)

  // The headings and the totals take a row each.
  (first, end) = window(stop_count, state.row, frame.rows - 2)
  draw_headings(edit frame, columns)
  draw_stops(edit frame, columns, state, first, end)
  draw_totals(edit frame, columns, end - first + 1, stop_count, totals)
}

fn draw_headings(edit frame: Frame, columns: Columns) {
  frame.put(columns.name_at, 0, "Stop", muted)
  put_right(edit frame, columns.on_end(), 0, "On ", muted)
  put_right(edit frame, columns.off_end(), 0, "Off ", muted)

  // This word ends where the loads do, and any others run on over their bars.
  load_at = columns.load_end() - load_heading.size
  if columns.typed_width > 0 {
    frame.put(columns.on_end(), 0, typed_heading, muted)
    frame.put(columns.off_end(), 0, typed_heading, muted)
    frame.put(load_at, 0, load_heading, muted)
  } else {
    frame.put(load_at, 0, "{load_heading} to the next stop", muted)
  }
}

fn draw_stops(edit frame: Frame, columns: Columns, state: App, first: Size, end: Size) {
  current = state.study
  loads = current.in_use().loads()
  peak = loads.max() else 0
  (on_end, off_end) = (columns.on_end(), columns.off_end())
  for at in first..end {
    y = at - first + 1
    put_stop(edit frame, y, current.route, at, columns.name_width, Style { bold: at == state.row })
    put_count(edit frame, on_end, y, current.count(at, :on), cell_style(state, at, :on))
    put_count(edit frame, off_end, y, current.count(at, :off), cell_style(state, at, :off))
    if at + 1 < loads.size { put_load(edit frame, columns.load_end(), y, loads[at], peak) }
  }
}

fn draw_totals(edit frame: Frame, columns: Columns, y: Int, stop_count: Size, totals: Totals) {
  all_stops = shorten("All {stop_count.with_noun("stop", "stops")}", columns.name_width)
  put_left(edit frame, columns.name_at, y, all_stops, strong)
  put_count(edit frame, columns.on_end(), y, totals.on, strong)
  put_count(edit frame, columns.off_end(), y, totals.off, strong)
}

// Writes a load before the column `end`, and then its bar, for which the peak fills the screen.
fn put_load(edit frame: Frame, end: Int, y: Int, load: Int, peak: Int) {
  put_right(edit frame, end, y, "{load}", if load < 0 { bad } else { plain })
  bar_at = end + 1
  frame.put(bar_at, y, bar(load, peak, frame.columns - bar_at), Style { color: :blue })
}

// Writes a count before the column `end`, and after it the typed figure if that's different.
fn put_count(edit frame: Frame, end: Int, y: Int, count: Reading, style: Style) {
  put_right(edit frame, end, y, " {count.text()} ", style)
  if not count.is_changed() { return }
  typed = "({count.typed})"
  put_right(edit frame, end + typed.size, y, typed, style)
}

fn cell_style(state: App, at: Size, side: Side) -> Style {
  selected_if(at == state.row and side == state.side, count_style(state.study, at, side))
}
