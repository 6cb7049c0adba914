// Every place where the route could be split, and the full comparison for the one that's marked.
import extra/term_ui as ui
import extra/tui { Frame, Style }
import ./app { App }
import ./drawing {
  bar, crossing, figure_style, good, muted, name_column, plain, put_left, put_right, put_stop,
  shorten, warning, widest, window,
}
import ./journeys { Figure, JourneyTable }
import ./split { BrokenJourneys, Comparison, Effect, Half }

const name_width = 24
const most_journeys_listed = 3
const verdict_width = 7
const buses_width = 15

// The comparison starts with a heading, today's route, the two halves and those who change.
const summary_rows = 5

// The list keeps room for its headings, the selected stop and the rule below it.
const min_list_rows = 4

pub fn show(state: App, rows: Size) {
  typed = state.study.route
  if typed.stops.size < 3 {
    return explain("A route needs at least three stops to be split.")
  }

  :estimated(found) = state.study.outcome
    else return explain("A split can be compared once the counts are reconciled.")

  ui.canvas((edit frame) => draw_candidates(edit frame, found.accepted, state.row))
  ui.separator()
  at = typed.split else return ui.label("Choose a stop, and press m to mark the split there.")
  show_comparison(found.accepted, at, max(rows - min_list_rows, 0))
}

fn explain(text: Str) {
  ui.text(text)
  ui.spacer()
}

fn draw_candidates(edit frame: Frame, accepted: JourneyTable, selected: Size) {
  in_use = accepted.route
  stops = in_use.stops
  peak = in_use.loads().max() else 0
  width = max(widest([stops.sum(stop => stop.on)]) + 2, 9)
  name_end = name_column(in_use) + name_width
  columns: [(Effect, Str, Str); 3] = [
    (:shorter_wait, "Wait", "less"),
    (:longer_wait, "Wait", "longer"),
    (:changes_bus, "Change", "buses"),
  ]
  bar_at = name_end + columns.size * width + 1

  frame.put(name_end - name_width, 1, "If it were split at", muted)
  for column, (_, upper, lower) in columns {
    put_right(edit frame, name_end + (column + 1) * width, 0, upper, muted)
    put_right(edit frame, name_end + (column + 1) * width, 1, lower, muted)
  }

  (first, end) = window(stops.size, selected, frame.rows - 2)
  for at in first..end {
    y = at - first + 2
    put_stop(edit frame, y, in_use, at, name_width, Style {
      reverse: at == selected,
      dim: not in_use.can_split_at(at),
    })

    if not in_use.can_split_at(at) { continue }

    comparison = split.compare(accepted, at)
    for column, (effect, _, _) in columns {
      put_right(
        edit frame,
        name_end + (column + 1) * width,
        y,
        "{comparison.riders_with(effect)}",
        plain,
      )
    }

    frame.put(bar_at, y, bar(comparison.changing, peak, frame.columns - bar_at), crossing)
  }
}

// This is drawn by hand, since a row of labels would cut its numbers short on a narrow screen.
fn show_comparison(accepted: JourneyTable, at: Size, max_rows: Size) {
  broken = split.broken_journeys(accepted, at)
  height = summary_rows + 1 + min(broken.journeys.size, most_journeys_listed)
  ui.canvas(height: :fixed(min(height, max_rows)), (edit frame) => {
    draw_summary(edit frame, accepted, split.compare(accepted, at))
    draw_broken(edit frame, accepted, broken)
    if frame.rows < height { frame.put(frame.columns - 1, frame.rows - 1, "…", muted) }
  })
}

data SummaryRow {
  verdict: Text,
  who: Text,
  riders: Text,
  peak: Text = "",
  buses: Text = "",
  style: Style,
}

fn draw_summary(edit frame: Frame, accepted: JourneyTable, comparison: Comparison) {
  rows: [SummaryRow; summary_rows] = [
    SummaryRow {
      verdict: "",
      who: "",
      riders: "Riders",
      peak: "Peak",
      buses: "Buses",
      style: muted,
    },
    SummaryRow {
      verdict: "Today",
      who: "The whole route",
      riders: "{comparison.riders}",
      peak: "{comparison.peak()}",
      style: plain,
    },
    half_row(accepted, comparison.before),
    half_row(accepted, comparison.after),
    SummaryRow {
      verdict: "Lose",
      who: "Must change buses",
      riders: "{comparison.changing}",
      style: crossing,
    },
  ]

  // The names take what the numbers leave.
  width = max(widest([comparison.riders]), 6) + 1
  who_width = max(frame.columns - 1 - verdict_width - 2 * width - buses_width, 1)
  riders_end = verdict_width + who_width + width
  for y, row in rows {
    frame.put(0, y, row.verdict, row.style)
    put_left(edit frame, verdict_width, y, shorten(row.who, who_width), row.style)
    put_right(edit frame, riders_end, y, row.riders, row.style)
    put_right(edit frame, riders_end + width, y, row.peak, row.style)
    put_right(edit frame, riders_end + width + buses_width, y, row.buses, row.style)
  }
}

fn half_row(accepted: JourneyTable, half: Half) -> SummaryRow {
  (first, last) = (accepted.route.stops[half.first], accepted.route.stops[half.last])
  SummaryRow {
    verdict: half.effect.verdict,
    who: "{first.name} to {last.name}",
    riders: "{half.riders}",
    peak: "{half.peak}",
    buses: half.service_text(),
    style: match half.effect {
      :shorter_wait => good
      :same_wait => plain
      :longer_wait | :changes_bus => warning
    },
  }
}

fn draw_broken(edit frame: Frame, accepted: JourneyTable, broken: BrokenJourneys) {
  ending: Str = if broken.journeys.is_empty() { "estimated" } else { "estimated, led by:" }
  next =
    put_figure(edit frame, verdict_width, summary_rows, :surveyed(broken.surveyed), "surveyed and")
  _ = put_figure(edit frame, next, summary_rows, :estimated(broken.estimated), ending)

  stops = accepted.route.stops
  for rank, (journey, figure) in broken.journeys.first_items(most_journeys_listed) {
    names = "{stops[journey.from].name} to {stops[journey.to].name}"
    _ = put_figure(edit frame, verdict_width + 2, summary_rows + 1 + rank, figure, names)
  }
}

// Writes a figure and the words that follow it, and returns the column where more can start.
fn put_figure(edit frame: Frame, start: Int, y: Int, figure: Figure, words: Str) -> Int {
  end = start + figure.text().size
  put_right(edit frame, end, y, figure.text(), figure_style(figure))
  put_left(edit frame, end + 1, y, words, plain)
  end + tui.display_width(words) + 2
}
