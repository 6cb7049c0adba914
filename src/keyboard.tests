// Drives the interface with no terminal, for the tests of every screen.
import extra/term_ui as ui
import extra/tui { Frame }
import ./app { App }
import ./route { Route }
import ./view

pub const up = "\x1b[A"
pub const down = "\x1b[B"
pub const right = "\x1b[C"
pub const left = "\x1b[D"
pub const home = "\x1b[H"
pub const end = "\x1b[F"
pub const page_up = "\x1b[5~"
pub const page_down = "\x1b[6~"
pub const escape = "\x1b"
pub const backspace = "\x7f"

pub data Desk { state: App, session: ui.Session }

pub fn open(route: Route, size: (Int, Int) = (80, 24)) -> Desk {
  Desk { state: App.new(route), session: ui.Session.new(size) }
}

pub fn Desk.frame(edit self) -> Frame {
  @session.render((edit provider) => with ui.View = edit provider {
    view.show(edit @state, _ => "comparison.csv")
  })
}

// Types the keys, and returns the screen with each run of spaces cut down to one.
pub fn Desk.press(edit self, keys: Str) -> Text {
  @session.send_keys(keys, uses_alt: false)
  screen = @frame().text()
  screen.lines().map(line => line.words().list().join(" ")).join("\n")
}
