// Every place where the route could be split, and the full comparison for the one that's marked.
import extra/term_ui as ui
import extra/tui { Frame, Style }
import ./app { App }
import ./drawing {
  bar, crossing, figure_style, good, muted, plain, put_right, put_stop, warning, widest, window,
}
import ./journeys { Figure, JourneyTable }
import ./split { Effect, Half }

const name_width = 24
const most_journeys_listed = 3

pub fn show(state: App) {
  observed = state.study.route
  if observed.stops.size < 3 {
    return explain("A route needs at least three stops to be split.")
  }

  :estimated(found) = state.study.outcome
    else return explain("A split can be compared once the counts are reconciled.")

  ui.canvas((edit frame) => draw_candidates(edit frame, found.accepted, state.row))
  ui.separator()
  at = observed.split else return ui.label("Choose a stop, and press m to mark the split there.")
  show_comparison(found.accepted, at)
}

fn explain(text: Str) {
  ui.text(text)
  ui.spacer()
}

fn draw_candidates(edit frame: Frame, accepted: JourneyTable, selected: Size) {
  observed = accepted.route
  stops = observed.stops
  peak = observed.loads().max() else 0
  width = max(widest([stops.sum(stop => stop.on)]) + 2, 9)
  name_end = widest([stops.size]) + 1 + name_width
  columns: [(Effect, Str, Str); 3] = [
    (:shorter_wait, "Wait", "less"),
    (:longer_wait, "Wait", "longer"),
    (:changes_bus, "Change", "buses"),
  ]
  bar_at = name_end + columns.size * width + 1

  frame.put(name_end - name_width, 1, "If it were split at", muted)
  for column, (_, upper, lower) in columns {
    put_right(edit frame, name_end + (column + 1) * width, 0, upper, muted)
    put_right(edit frame, name_end + (column + 1) * width, 1, lower, muted)
  }

  (first, end) = window(stops.size, selected, frame.rows - 2)
  for at in first..end {
    y = at - first + 2
    put_stop(edit frame, y, observed, at, name_width, Style {
      reverse: at == selected,
      dim: not observed.can_split_at(at),
    })

    if not observed.can_split_at(at) { continue }

    comparison = split.compare(accepted, at)
    for column, (effect, _, _) in columns {
      put_right(
        edit frame,
        name_end + (column + 1) * width,
        y,
        "{comparison.riders_with(effect)}",
        plain,
      )
    }

    frame.put(bar_at, y, bar(comparison.changing, peak, frame.columns - bar_at), crossing)
  }
}

fn show_comparison(accepted: JourneyTable, at: Size) {
  comparison = split.compare(accepted, at)
  broken = split.broken_journeys(accepted, at)
  width = max(widest([comparison.riders]), 6)

  summary_row(["", "", "Riders", "Peak", "Buses"], width, muted)
  summary_row(
    ["Today", "The whole route", "{comparison.riders}", "{comparison.peak()}", ""],
    width,
    plain,
  )
  for half in [comparison.before, comparison.after] { half_row(accepted, half, width) }
  summary_row(["Lose", "Must change buses", "{comparison.changing}", "", ""], width, crossing)

  ui.row(gap: 1, padding: (7, 0), () => {
    figure_label(:surveyed(broken.surveyed))
    ui.label("surveyed and")
    figure_label(:estimated(broken.estimated))
    ui.label(if broken.journeys.is_empty() { "estimated" } else { "estimated, led by:" })
  })

  for (journey, figure) in broken.journeys.first_items(most_journeys_listed) {
    ui.row(gap: 1, padding: (9, 0), () => {
      figure_label(figure)
      ui.label(
        "{accepted.route.stops[journey.from].name} to {accepted.route.stops[journey.to].name}"
      )
    })
  }
}

fn half_row(accepted: JourneyTable, half: Half, width: Size) {
  (first, last) = (accepted.route.stops[half.first], accepted.route.stops[half.last])
  style = match half.effect {
    :shorter_wait => good
    :same_wait => plain
    :longer_wait | :changes_bus => warning
  }

  cells: [Str; 5] = [
    half.effect.verdict,
    "{first.name} to {last.name}",
    "{half.riders}",
    "{half.peak}",
    half.service_text(),
  ]
  summary_row(cells, width, style)
}

fn summary_row(cells: [Str; 5], number_width: Size, style: Style) {
  ui.row(gap: 1, () => {
    ui.label(cells[0], style: style, width: :fixed(6))
    ui.label(cells[1], style: style, width: :fill)
    ui.label(cells[2], style: style, align: :right, width: :fixed(number_width))
    ui.label(cells[3], style: style, align: :right, width: :fixed(number_width))
    ui.label(cells[4], style: style, align: :right, width: :fixed(14))
  })
}

fn figure_label(figure: Figure) { ui.label(figure.text(), style: figure_style(figure)) }
