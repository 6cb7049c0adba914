// riders FOLDER
//
// Estimates where a bus route's riders went, on a full terminal screen. The route is saved in
// FOLDER after each edit.
import cli
import io
import screen_io { ScreenIo }
import terminal
import extra/term_ui as ui
import ./app { App }
import ./folder
import ./route_file
import ./view

// Estimates bus journeys from boarding and exit counts, and tests splitting the route.
data Options {
  folder: cli.File,  // where one route is kept. It's created if it's new
}

Options is cli.Cli { folder as "FOLDER" }

// **A route that couldn't be read, or that another copy has open, is never written over.**
claim before folder.save_route(_, _, _) {
  folder.reserve returned _ and folder.load_route returned _
}

claim never uses files except [
  folder.reserve,
  folder.load_route,
  folder.save_route,
  folder.save_comparison,
]

// How long the program has to finish after a signal such as SIGTERM.
const time_to_stop = 5s
const retry_interval = 2s

// The planner can go on working after a save fails, and it's tried again until it succeeds.
fn autosave(path: Path, edit state: App) {
  is_due = match state.saving {
    :saved => false
    :due => true
    :failed(_) => ui.every("retry", retry_interval)
  }

  if is_due { save(path, edit state) }
}

fn save(path: Path, edit state: App) {
  // **The route only counts as saved once it has been written.**
  claim if state.saving is :saved { folder.save_route returned _ }

  state.save_route((typed, expected) => folder.save_route(path, typed, expected))
}

// Takes over the terminal, runs the view until it ends, and then puts the terminal back.
fn run_on_screen(path: Path, edit state: App) -> ui.Ending {
  (ending, received) = terminal.full_screen(time_to_stop, screen => with ScreenIo = screen.io() {
    // Without the mouse, the terminal lets the planner select and copy figures.
    // A paste that's over the limit would arrive in pieces, each of which would replace the route.
    options = ui.Options { uses_mouse: false, max_paste_bytes: Size.largest() }
    ui.run(edit state, options, (edit draft, edit provider) => with ui.View = edit provider {
      view.show(edit draft, csv => folder.save_comparison(path, csv))
      autosave(path, edit draft)
    })
  })

  // If a signal stopped the program, it exits by that signal once main has returned.
  if received is some(signal) { Signals.exit_with_signal(signal) }
  ending
}

fn main() -> u8 {
  options = cli.read<Options>("riders") catch e { return cli.report(e) }
  path = options.folder.path()
  _lock = folder.reserve(path) catch e { return io.report(1, "riders: {e.reason}") }
  var state = App.new(folder.load_route(path) catch e { return io.report(1, "riders: {e.reason}") })
  ending = run_on_screen(path, edit state) catch e {
    return io.report(1, "riders: can't use the terminal: {e}")
  }

  if state.saving is not :saved { save(path, edit state) }
  if state.saving is :failed(reason) {
    Console.print(route_file.encode(state.study.route))
    return io.report(1, "riders: can't save the route, so it's printed above: {reason}")
  }

  match ending {
    :quit => 0
    :interrupted => 130  // as a shell reports Ctrl-C
  }
}
