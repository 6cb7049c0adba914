// Reads stops that were copied from a spreadsheet: a line for each, with its name, On and Off.
import unicode
import ./route { Count, Name, Stop, max_count, parse_count }

// A longer sheet is likely a mistake, and its table could take minutes to work out.
const max_stops = 500

// Some exports begin with this.
const byte_order_mark = "\u{feff}"

const three_cells = "It needs a name, On and Off, separated by tabs."
const whole_number: Text = "It has to be a whole number from 0 to {max_count}, in digits only."

pub table Problem | message: Text {
  too_few_cells   | "has too few cells. {three_cells}"
  too_many_cells  | "has too many cells. {three_cells}"
  no_name         | "has no name for its stop."
  bad_on          | "has a bad count under On. {whole_number}"
  bad_off         | "has a bad count under Off. {whole_number}"
}

// Lines are numbered from 1, including those that are skipped.
pub type Unreadable =
  | no_stops
  | too_many_stops(count: Size)
  | bad_line(number: Size, problem: Problem)

pub fn Unreadable.explain(self) -> Text {
  match self {
    :no_stops => "the sheet has no stops."
    :too_many_stops(count) => "the sheet has {count} stops, and {max_stops} is the most."
    :bad_line(number, problem) => "line {number} {problem.message}"
  }
}

pub fn parse(text: Str) -> List<Stop> {
  // **Each line that isn't blank gives one stop,** in the sheet's order.
  spec rows = lines_of(text).filter(line => not is_skipped(line))
  claim succeeds == (0 < rows.size <= 500 and every row in rows { parse_line(row) succeeds })
  claim if succeeds {
    result.size == rows.size and every at, row in rows { result[at] == parse_line(row) }
  }

  var stops = List<Stop>()
  for at, line in lines_of(text) {
    if is_skipped(line) { continue }
    stops.push(parse_line(line) catch problem { fail Unreadable.bad_line(at + 1, problem) })
  }

  if stops.is_empty() { fail Unreadable.no_stops }
  if stops.size > max_stops { fail Unreadable.too_many_stops(stops.size) }
  stops
}

// `Str.lines` doesn't end a line at a lone CR, which is what most terminals paste.
fn lines_of(text: Str) -> List<Text> {
  text.trim_prefix(byte_order_mark)
    .replace("\r\n", "\n")
    .split_in(ascii_set("\r\n"))
    .map(line => "{line}")
}

fn is_skipped(line: Str) -> Bool { unicode.trim(line).is_empty() }

fn parse_line(line: Str) -> Stop {
  cells = line.split('\t').map(cell => unicode.trim(cell))
  if cells.size < 3 { fail Problem.too_few_cells }
  if cells.size > 3 { fail Problem.too_many_cells }
  Stop {
    name: Name.of(cells[0]) else fail Problem.no_name,
    on: count_in(cells[1]) else fail Problem.bad_on,
    off: count_in(cells[2]) else fail Problem.bad_off,
  }
}

fn count_in(cell: Str) -> Count? {
  if cell.is_empty() { 0 } else { parse_count(cell) }
}
