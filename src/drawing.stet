// The styles and small drawing jobs that the screens share.
import unicode
import extra/term_ui as ui
import extra/tui { Frame, Run, Style }
import ./journeys { Figure }
import ./route { Route, Side }
import ./study { Study }

pub const plain = Style {}
pub const muted = Style { dim: true }
pub const strong = Style { bold: true }
pub const good = Style { color: :green }
pub const warning = Style { color: :yellow }
pub const crossing = Style { color: :magenta }
pub const bad = Style { color: :red, bold: true }

pub fn figure_style(figure: Figure) -> Style {
  match figure {
    :surveyed(_) => Style { color: :yellow, bold: true }
    :estimated(riders) => Style { color: :cyan, italic: true, dim: riders == 0 }
  }
}

// A count stands out if it's part of a conflict, or would be too large once balanced.
pub fn count_style(current: Study, at: Size, side: Side) -> Style {
  if current.outcome is :too_large(count) and count.stop == at and count.side == side { return bad }
  reason = current.conflict() else return plain
  is_involved = match side {
    :on => reason.involves_on(at)
    :off => reason.involves_off(at)
  }

  if is_involved { bad } else { plain }
}

pub fn selected_if(is_selected: Bool, style: Style) -> Style {
  Style { ..style, reverse: is_selected }
}

fn is_part_of_number(char: Char) -> Bool { unicode.is_digit(char) or char is ',' | '.' }

// Cuts text down to `width` columns. A number at the cut goes altogether, since part of it would
// read as another number.
pub fn shorten(text: Str, width: Int) -> Text {
  if tui.display_width(text) <= width { return text }
  if width <= 0 { return "" }
  cut = tui.truncate(text, width)
  (kept, _) = unicode.split_suffix_where(cut.trim_suffix("…"), is_part_of_number)
  "{kept}…"
}

// Writes text from the column `start`, and shortens it if it would reach the frame's last column.
pub fn put_left(edit frame: Frame, start: Int, row: Int, text: Str, style: Style) {
  room = frame.columns - start
  if tui.display_width(text) < room { return frame.put(start, row, text, style) }
  frame.put(start, row, shorten("{text} ", room), style)
}

// Writes text so that it ends just before the column `end`, or leaves it out if the frame is too
// narrow. The last column is kept for the ellipsis that says so, which mustn't cover a digit.
pub fn put_right(edit frame: Frame, end: Int, row: Int, text: Str, style: Style) {
  if end >= frame.columns { return frame.put(frame.columns - 1, row, "…", muted) }
  frame.put(end - tui.display_width(text), row, text, style)
}

// Like `ui.text`, but it never breaks a number across rows. It leaves the last of its `columns`
// free, since a screen that's too short for all the rows puts an ellipsis there.
pub fn paragraph(text: Str, columns: Size, style: Style) {
  width = max(columns - 1, 1)
  words = text.split(' ').map(word => {
    if word.chars.any(unicode.is_digit) { shorten(word, width) } else { "{word}" }
  })

  rows = tui.wrap([Run { text: words.join(" ") }], width)
  lines = rows.map(row => "{row.map(run => run.text).join("").trim_end()}")
  ui.text(lines.join("\n"), style: style)
}

// Names start after the stops' numbers and a column for the split's diamond.
pub fn name_column(route: Route) -> Size { widest([route.stops.size]) + 1 }

// Writes a stop's number and name at the start of a row, with a diamond if the split is there.
pub fn put_stop(
  edit frame: Frame,
  row: Int,
  route: Route,
  at: Size,
  name_width: Size,
  style: Style,
) {
  name_at = name_column(route)
  number_end = name_at - 1
  put_right(edit frame, number_end, row, "{at + 1}", muted)
  if route.split == at { frame.put(number_end, row, "◆", crossing) }
  put_left(edit frame, name_at, row, shorten(route.stops[at].name, name_width), style)
}

// Returns the items to draw, as a first and an end, so that the selected one is near the middle.
pub fn window(count: Size, selected: Size, room: Int) -> (Size, Size) {
  shown = room.clamp(0, count)
  first = (selected - shown / 2).clamp(0, count - shown)
  (first, first + shown)
}

const eighths = ["", "▏", "▎", "▍", "▌", "▋", "▊", "▉"]

// Returns a bar that's `width` columns long for the largest value. Any value above 0 shows.
pub fn bar(value: Int, largest: Int, width: Int) -> Text {
  if value <= 0 or width <= 0 { return "" }
  length = (value * width * 8).ceil_div(largest)
  "█".repeat(length / 8) + eighths[length % 8]
}

// Returns the columns that the longest of these numbers takes.
pub fn widest(numbers: [Int]) -> Size { numbers.map(number => "{number}".size).max() else 0 }

expect window(10, 0, 4) == (0, 4) and window(10, 5, 4) == (3, 7) and window(10, 9, 4) == (6, 10)
expect window(3, 2, 9) == (0, 3)
expect bar(10, 10, 2) == "██" and bar(3, 4, 2) == "█▌" and bar(1, 1000, 2) == "▏"
expect shorten("Sector 21", 9) == "Sector 21" and shorten("Sector 21 West", 9) == "Sector …"
expect shorten("~333", 3) == "~…" and shorten("333", 1) == "…" and shorten("333", 0) == ""
