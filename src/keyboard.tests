// Drives the interface with no terminal, for the tests of every screen.
import unicode
import extra/term_ui as ui
import extra/tui { Frame }
import ./app { App }
import ./route { Route }
import ./view

pub const up = "\x1b[A"
pub const down = "\x1b[B"
pub const right = "\x1b[C"
pub const left = "\x1b[D"
pub const home = "\x1b[H"
pub const end = "\x1b[F"
pub const page_up = "\x1b[5~"
pub const page_down = "\x1b[6~"
pub const shift_tab = "\x1b[Z"
pub const escape = "\x1b"
pub const backspace = "\x7f"
pub const delete = "\x1b[3~"
pub const shift_down = "\x1b[1;2B"
pub const ctrl_up = "\x1b[1;5A"
pub const ctrl_c = "\x03"
pub const ctrl_u = "\x15"

// What most terminals send when this key is pressed with Alt.
pub fn alt(key: Str) -> Text { escape + key }

// What a terminal sends when this text is pasted.
pub fn paste(text: Str) -> Text { "\x1b[200~{text}\x1b[201~" }

pub data Desk { state: App, session: ui.Session }

pub fn open(route: Route, size: (Int, Int) = (80, 24)) -> Desk {
  Desk { state: App.new(route), session: ui.Session.new(size) }
}

pub fn Desk.frame(edit self) -> Frame {
  @session.render((edit provider) => with ui.View = edit provider {
    view.show(edit @state, _ => "comparison.csv")
  })
}

// Types the keys, and returns the screen with each run of spaces cut down to one. Esc has to come
// last, or it's read as Alt.
pub fn Desk.press(edit self, keys: Str) -> Text {
  @session.send_keys(keys)
  screen = @frame().text()
  screen.lines().map(line => line.words().list().join(" ")).join("\n")
}

// Returns the word that has a character in this column of a line, or "" if that's blank.
pub fn word_at(line: Str, column: Size) -> Text {
  chars = line.char_list()
  if column >= chars.size { return "" }
  start = chars[..=column].find_last_where(char => char == ' ').map(at => at + 1) else 0
  end_at = chars[column..].find(' ').map(at => column + at) else chars.size
  chars[min(start, end_at)..end_at].map(char => "{char}").join("")
}

// Returns each number in any script, with its separators and the sign or the mark that's before it.
pub fn numbers_in(screen: Str) -> List<Text> {
  var numbers = List<Text>(), number = ""
  chars = "{screen} ".char_list()
  for at, char in chars {
    is_in_number = unicode.is_digit(char) or (char is ',' | '.' and unicode.is_digit(chars[at + 1]))
    if not is_in_number {
      if number.char_list().any(each => unicode.is_digit(each)) { numbers.push(number) }
      number = ""
    }

    if is_in_number or char is '~' | '[' | '-' | '*' | '(' { number.push_char(char) }
  }

  numbers
}

// Returns the text of each run of cells that's in reverse video, apart from the screen's title.
pub fn Desk.highlights(edit self) -> List<Text> {
  runs = @frame().runs()[1..].flat_map(row => row)
  runs.filter(run => run.style.reverse).map(run => "{run.text.trim()}")
}

// What a test may do at random. `abandon` leaves a prompt open, and on Journeys so do `add`,
// `insert` and `rename`, where only their Enter counts. So a test presses Esc after each step if it
// has to know what the next key means.
pub table Step | keys: Str {
  next_screen  | "\t"
  go_up        | up
  go_down      | down
  go_left      | left
  go_right     | right
  page_back    | page_up
  page_on      | page_down
  go_home      | home
  go_to_end    | end
  type_zero    | "0\r"
  type_three   | "3\r"
  type_twelve  | "12\r"
  abandon      | "7"
  add          | "aX\r"
  insert       | "iY\r"
  rename       | "rZ\r"
  delete       | "d"
  mark         | "m"
  balance      | "b"
  save         | "s"
  undo         | "u"
}
