// The list of stops, with their counts and the load between each and the next.
import extra/term_ui as ui
import extra/tui { Frame, Style }
import ./app { App }
import ./changes { Reading }
import ./drawing {
  bad, bar, count_style, muted, plain, put_left, put_right, put_stop, selected_if, shorten, strong,
  widest, window,
}
import ./route { Side }
import ./typing

const min_name_width = 10
const max_name_width = 24
const typed_heading = "(typed)"

const welcome = """
  Enter how many people got on and off at each stop, in the order that the
  bus calls at them, and this will estimate who went where.

  Press a to add the route's first stop, or e to try an example.
  Or paste three columns from a spreadsheet: each stop's name, On and Off.
  """

pub fn handle_keys(edit state: App) {
  ui.on_event(event => {
    :paste(text) = event else return false
    state.paste(text)
    true
  })

  stop_count = state.study.route.stops.size
  if ui.is_pressed(:char('a'), help: "add") { state.ask(:new_stop(min(state.row + 1, stop_count))) }

  if stop_count == 0 {
    if ui.is_pressed(:char('e'), help: "example") { state.load_example() }
    return
  }

  if ui.is_pressed(:char('i')) { state.ask(:new_stop(state.row)) }
  if ui.is_pressed(:char('r'), help: "rename") {
    state.ask(:name, state.study.route.stops[state.row].name)
  }

  if ui.is_pressed(:char('d'), help: "delete") { state.remove_stop() }
  if ui.is_pressed(:enter) { state.ask(:count) }
  typing.on_number_key(key => state.ask(:count, key))
}

pub fn draw(edit frame: Frame, state: App) {
  stops = state.study.route.stops
  if stops.is_empty() {
    for y, line in welcome.lines() { frame.put(0, y + 1, line, plain) }
    return
  }

  current = state.study
  loads = current.in_use().loads()
  peak = loads.max() else 0
  (total_on, total_off) = (current.total(:on), current.total(:off))
  digits = widest([total_on.typed, total_on.in_use, total_off.typed, total_off.in_use])
  width = max(digits + 3, 7)
  name_at = widest([stops.size]) + 1

  // With balancing on, each count has room for its typed figure, and the names give way if need be.
  is_balancing = current.route.is_balancing
  typed_width = if is_balancing { max(digits + 2, typed_heading.size) } else { 0 }
  spare = frame.columns - 1 - name_at - 3 * width - 2 * typed_width
  name_width = if is_balancing {
    spare.clamp(min_name_width, max_name_width)
  } else {
    max_name_width
  }

  on_end = name_at + name_width + width
  off_end = on_end + typed_width + width
  load_end = off_end + typed_width + width

  frame.put(name_at, 0, "Stop", muted)
  put_right(edit frame, on_end, 0, "On ", muted)
  put_right(edit frame, off_end, 0, "Off ", muted)
  if is_balancing {
    frame.put(on_end, 0, typed_heading, muted)
    frame.put(off_end, 0, typed_heading, muted)
  }

  frame.put(load_end - 4, 0, if is_balancing { "Load" } else { "Load to the next stop" }, muted)

  (first, end) = window(stops.size, state.row, frame.rows - 2)
  for at in first..end {
    (load, y, is_selected) = (loads[at], at - first + 1, at == state.row)
    put_stop(edit frame, y, current.route, at, name_width, Style { bold: is_selected })
    put_count(edit frame, on_end, y, current.count(at, :on), cell_style(state, at, :on))
    put_count(edit frame, off_end, y, current.count(at, :off), cell_style(state, at, :off))
    if at + 1 == stops.size { continue }

    put_right(edit frame, load_end, y, "{load}", if load < 0 { bad } else { plain })
    frame.put(load_end + 1, y, bar(load, peak, frame.columns - load_end - 1), Style {
      color: :blue,
    })
  }

  totals_y = end - first + 1
  all_stops = shorten("All {stops.size.with_noun("stop", "stops")}", name_width)
  put_left(edit frame, name_at, totals_y, all_stops, strong)
  put_count(edit frame, on_end, totals_y, total_on, strong)
  put_count(edit frame, off_end, totals_y, total_off, strong)
}

// Writes a count before the column `end`, and after it the typed figure if that's different.
fn put_count(edit frame: Frame, end: Int, y: Int, count: Reading, style: Style) {
  put_right(edit frame, end, y, " {count.text()} ", style)
  if not count.is_changed() { return }
  typed = "({count.typed})"
  put_right(edit frame, end + typed.size, y, typed, style)
}

fn cell_style(state: App, at: Size, side: Side) -> Style {
  selected_if(at == state.row and side == state.side, count_style(state.study, at, side))
}
