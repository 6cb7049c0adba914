// What surrounds every screen: the title, the prompt, the notices and the keys that they share.
import io
import extra/term_ui as ui
import extra/tui { Style }
import ./app { App, Screen }
import ./changes
import ./counts_screen
import ./drawing {
  bad, crossing, figure_style, good, muted, paragraph, plain, selected_if, strong, warning,
}
import ./help
import ./journeys_screen
import ./route { max_count }
import ./split
import ./split_screen
import ./study { Study }
import ./typing

const page_rows = 10

// This runs several times for each key, so the state only changes inside a handler.
pub fn show(edit state: App, save_report: fn(Str) -> Text fails io.Error) {
  ui.intercept_keys(_ => {
    state.notice = none
    false
  })

  handle_keys(edit state, save_report)

  // Nothing is drawn behind the help, since its edge could fall in the middle of a figure.
  if state.is_showing_help { return help.dialog(edit state.is_showing_help) }

  ui.column(padding: (1, 0), () => ui.with_size((columns, _) => {
    title_line(state)
    ui.separator()

    // A screen only gets the rows that the messages leave.
    ui.with_size((_, rows) => match state.screen {
      :counts => ui.canvas((edit frame) => counts_screen.draw(edit frame, state))
      :journeys => ui.canvas((edit frame) => journeys_screen.draw(edit frame, state))
      :split => split_screen.show(state, rows)
    })

    ui.separator()
    split_line(state.study, columns)
    balancing_line(state.study, columns)
    status_line(state.study, columns)
    if state.saving is :failed(reason) { paragraph("Not saved: {reason}", columns, bad) }
    notice_line(state, columns)
    if typing.prompt_line(edit state, columns) { typing.handle_enter(edit state) }
    ui.key_help()
  }))
}

fn handle_keys(edit state: App, save_report: fn(Str) -> Text fails io.Error) {
  if state.prompt?.question is some(question) { return typing.handle_keys(edit state, question) }

  if ui.is_pressed(:char('?'), help: "help") { state.is_showing_help = true }
  if ui.is_pressed(:char('q'), help: "quit") { ui.quit() }
  if ui.is_pressed(:tab, help: "screen") { state.switch_screen(1) }
  if ui.is_pressed(:tab, mods: :shift) { state.switch_screen(-1) }
  match state.screen {
    :counts => counts_screen.handle_keys(edit state)
    :journeys => journeys_screen.handle_keys(edit state)
    :split => {}
  }

  if ui.is_pressed(:char('b')) { state.toggle_balancing() }
  if ui.is_pressed(:char('m'), help: "split") { state.toggle_split() }
  if ui.is_pressed(:char('s'), help: "save") { state.save_comparison(save_report) }

  if ui.is_pressed(:char('u'), help: "undo") { state.undo() }

  // This reaches the edge of any screen, even an empty one.
  far = state.study.route.stops.size + 1
  if ui.is_pressed(:up) { state.move(-1, 0) }
  if ui.is_pressed(:down) { state.move(1, 0) }
  if ui.is_pressed(:left) { state.move(0, -1) }
  if ui.is_pressed(:right) { state.move(0, 1) }
  if ui.is_pressed(:page_up) { state.move(-page_rows, 0) }
  if ui.is_pressed(:page_down) { state.move(page_rows, 0) }
  if ui.is_pressed(:home) { state.move(-far, -far) }
  if ui.is_pressed(:end) { state.move(far, far) }
}

fn title_line(state: App) {
  ui.row(gap: 1, () => {
    ui.label("Where the Riders Went ", style: strong)
    for screen in Screen.all {
      ui.label(" {screen.title} ", style: selected_if(screen == state.screen, Style {}))
    }

    ui.spacer()
    ui.label("[surveyed]", style: figure_style(:surveyed(1)))
    ui.label("~estimated", style: figure_style(:estimated(1)))
  })
}

fn split_line(current: Study, columns: Size) {
  at = current.route.split else return
  effect: Text = match current.outcome {
    :estimated(found) => {
      comparison = split.compare(found.accepted, at)
      "{comparison.changing} of {comparison.riders} riders would change buses"
    }
    :unreconciled(_) | :too_large(_) => "not compared yet"
  }

  paragraph("Split at {current.route.label(at)}: {effect}.", columns, crossing)
}

fn balancing_line(current: Study, columns: Size) {
  if not current.route.is_balancing { return }
  if current.outcome is :too_large(count) {
    return paragraph("Balancing is on, but {count.explain(current.route)}.", columns, bad)
  }

  changed = current.changes()
  paragraph(changed.explain(), columns, plain)
  if changed.is_large { paragraph("{changes.large_warning}.", columns, warning) }
}

fn status_line(current: Study, columns: Size) {
  if current.route.stops.is_empty() { return }
  match current.outcome {
    :unreconciled(reason) => paragraph(
      "Can't be reconciled. {reason.explain(current.route)} Press b to balance.",
      columns,
      bad,
    )
    :too_large(_) =>
      paragraph("No count can be above {max_count}, so there are no estimates.", columns, bad)
    :estimated(found) => {
      matches = "The table matches {changes.matched_counts(current.route)}"
      rounds = found.rounds.with_noun("round", "rounds")
      if found.has_settled {
        paragraph("{matches}, after {rounds} of scaling.", columns, muted)
      } else {
        paragraph(
          "{matches}, but its estimates are rough: scaling hadn't settled after {rounds}.",
          columns,
          warning,
        )
      }
    }
  }
}

fn notice_line(state: App, columns: Size) {
  match state.notice {
    some(:done(text)) => paragraph(text, columns, good)
    some(:refused(text)) => paragraph(text, columns, bad)
    none => {}
  }
}
