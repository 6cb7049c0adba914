import random

const rows = ["Ashram\t50\t0", "AIIMS\t30\t20", "Saket\t20\t30", "Mehrauli\t0\t50"]

test "line ends, blank lines, spaces and empty zeros make no difference" {
  lines: List<Str> = match each(0..4) {
    0 => copy rows[..]
    1 => [rows[0], rows[1], "", "\t\t", " \t ", rows[2], rows[3]]
    2 => [rows[0], " AIIMS\u{a0}\t 30 \t20", rows[2], rows[3]]
    else => ["Ashram\t50\t", rows[1], rows[2], "Mehrauli\t\t50"]
  }

  ending = each("\n", "\r", "\r\n")
  expect parse(lines.join(ending) + each("", ending)) == [
    Stop { name: "Ashram", on: 50, off: 0 },
    Stop { name: "AIIMS", on: 30, off: 20 },
    Stop { name: "Saket", on: 20, off: 30 },
    Stop { name: "Mehrauli", on: 0, off: 50 },
  ]
}

expect parse("\"Red Fort\t \t007\nGate\"\t999999999\t")
  == [Stop { name: "\"Red Fort", on: 0, off: 7 }, Stop { name: "Gate\"", on: max_count, off: 0 }]

expect parse("Stop\tOn\tOff\nAshram\t50\t0") fails :bad_line(1, :bad_on)
expect parse("Ashram\t50\t0\n\nAIIMS\t1,200\t20") fails :bad_line(3, :bad_on)
expect parse("Ashram\t50\t0\nAIIMS\t30") fails :bad_line(2, :too_few_cells)
expect parse("Ashram\t50\t0\t") fails :bad_line(1, :too_many_cells)
expect parse(each("", " ", "\u{200b}") + "\t5\t0") fails :bad_line(1, :no_name)
expect parse(each("", "\n\n", "\r", " \t\t\r\n")) fails :no_stops

// Only one byte-order mark is skipped, and only at the very start.
expect parse("\u{feff}\u{feff}A\t\t\n\u{feff}B\t\t")
  == [Stop { name: "\u{feff}A" }, Stop { name: "\u{feff}B" }]

test "a count that couldn't be typed can't be pasted" {
  count = each("-3", "+3", "1.5", "1 2", "\"5\"", "५", "1000000000", "99999999999999999999999")
  expect parse("A\t{count}\t0") fails :bad_line(1, :bad_on)
  expect parse("A\t0\t{count}") fails :bad_line(1, :bad_off)
}

test "a sheet reads back as it was written, and its first bad line has the right number" (
  seed: u64,
  counts: List<(Count, Count)>,
) {
  var rng = random.new(seed), text = "", line_count = 0
  var stops = List<Stop>()
  for at, (on, off) in counts + [(0, 0)] {
    stop = Stop { name: "सेक्टर \"{at % 3}\", East", on, off }
    cells: [Text; 3] = [stop.name, "{on}", "{off}"]
    padded = cells.map(cell => {
      shown = if cell == "0" and rng.below(2) == 0 { "" } else { cell }
      " ".repeat(rng.below(3)) + shown + " ".repeat(rng.below(3))
    })

    // A blank line isn't empty here, since after a CR its LF would be part of the same line end.
    blanks = List.filled_by(rng.below(3), _ => " " + "\t".repeat(rng.below(5)))
    for line in blanks + [padded.join("\t")] {
      text += line + ["\n", "\r", "\r\n"][rng.below(3)]
      line_count += 1
    }

    stops.push(stop)
  }

  expect parse(text) == stops
  expect parse("{text}A\t1\n\t1\t1\n{text}") fails :bad_line(number, :too_few_cells)
    and number == line_count + 1
}

// Returns the stops that were read, or what the planner is told instead.
fn reading_of(text: Str) -> (List<Stop>, Text) {
  stops = parse(text) catch e { return ([], e.explain()) }
  (stops, "")
}

test "however a sheet begins, it reads the same with a byte-order mark before it" {
  pieces = ["", " ", "\t", "\r", "\n", "A", "5", rows[0]]
  text = each(pieces) + each(pieces) + each(pieces)
  expect reading_of("\u{feff}{text}") == reading_of(text)
}
