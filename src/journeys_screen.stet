// The triangle of journeys, with a row for each boarding stop and a column for each exit.
import extra/term_ui as ui
import extra/tui { Frame, Style }
import ./app { App }
import ./drawing {
  count_style, figure_style, muted, plain, put_left, put_right, put_stop, shorten, strong, widest,
  window,
}
import ./route { Journey, Side }
import ./study { Study }
import ./typing

const name_width = 15
const header_rows = 2
const footer_rows = 3

pub fn handle_keys(edit state: App) {
  if not state.study.route.is_journey(state.journey) { return }

  if ui.is_pressed(:enter, help: "lock") { state.ask_for_survey("") }
  if ui.is_pressed(:char('d'), help: "unlock") or ui.is_pressed(:delete) { state.unlock() }
  typing.on_number_key(key => state.ask_for_survey(key))
}

pub fn draw(edit frame: Frame, state: App) {
  current = state.study
  in_use = current.in_use()
  stops = in_use.stops
  if stops.size < 2 {
    return frame.put(0, 0, "Add at least two stops under Counts.", plain)
  }

  // No cell is wider than a count or a survey, and a survey has brackets.
  loads = in_use.loads()
  digits = widest(
    stops.map(stop => Int(max(stop.on, stop.off)))
      + in_use.surveys.map((_, riders) => Int(riders))
      + loads
  )
  width = max(digits + 3, 6)
  name_at = widest([stops.size]) + 1
  star_width = if current.route.is_balancing { 1 } else { 0 }
  on_end = name_at + name_width + star_width + digits + 2

  // Nobody rides from the last stop or to the first, so those have no row and no column.
  (top, bottom) = window(stops.size - 1, state.journey.from, frame.rows - header_rows - footer_rows)
  (left, right) = window(stops.size - 1, state.journey.to - 1, (frame.columns - on_end - 1) / width)
  off_y = header_rows + bottom - top

  frame.put(name_at, 0, "To", muted)
  frame.put(name_at, 1, "From", muted)
  put_right(edit frame, on_end - 1, 1, "On", muted)
  frame.put(name_at, off_y, "Off", muted)
  frame.put(name_at, off_y + 1, "Load arriving", muted)
  if left > 0 { frame.put(on_end, 0, "‹", strong) }
  if right < stops.size - 1 { frame.put(frame.columns - 1, 0, "›", strong) }

  for from in top..bottom {
    y = header_rows + from - top
    put_stop(edit frame, y, in_use, from, name_width, heading(from == state.journey.from))
    put_count(edit frame, on_end - 1, y, current, from, :on)
  }

  for to in left + 1..=right {
    end = on_end + (to - left) * width
    put_right(edit frame, end - 1, 0, "{to + 1}", muted)
    put_right(
      edit frame,
      end - 1,
      1,
      shorten(stops[to].name, width - 1),
      heading(to == state.journey.to),
    )
    for from in top..min(bottom, to) {
      draw_cell(edit frame, end, header_rows + from - top, state, Journey { from, to })
    }

    put_count(edit frame, end - 1, off_y, current, to, :off)
    put_right(edit frame, end - 1, off_y + 1, "{loads[to - 1]}", plain)
  }

  // On a screen that's too short for it, this would cover part of the table.
  last_y = frame.rows - 1
  if last_y > off_y + 1 {
    put_left(edit frame, 0, last_y, describe_selection(state), plain)
  }
}

fn put_count(edit frame: Frame, end: Int, y: Int, current: Study, at: Size, side: Side) {
  put_right(edit frame, end, y, current.count(at, side).text(), count_style(current, at, side))
}

fn heading(is_selected: Bool) -> Style { Style { bold: is_selected, underline: is_selected } }

// The digits line up, whether or not there's a closing bracket after them. A journey that the split
// would break is underlined.
fn draw_cell(edit frame: Frame, end: Int, y: Int, state: App, journey: Journey) {
  (text, style) = match state.study.figure(journey) {
    some(figure) => (figure.text(), figure_style(figure))
    none => ("?", muted)
  }

  padded = if text.ends_with("]") { text } else { "{text} " }
  is_broken = state.study.route.split is some(at) and journey.passes(at)
  put_right(edit frame, end, y, padded, Style {
    ..style,
    underline: is_broken,
    reverse: journey == state.journey,
  })
}

fn describe_selection(state: App) -> Text {
  (current, journey) = (state.study, state.journey)
  known = match current.figure(journey) {
    some(figure) if figure is :surveyed(_) => "{figure.text()} surveyed and locked"
    some(figure) => "{figure.text()} estimated"
    none => "No estimate"
  }

  "{known}: {current.route.label(journey.from)} to {current.route.label(journey.to)}"
}
