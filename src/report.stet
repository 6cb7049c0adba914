// A comparison as CSV for a spreadsheet. It has the counts and the surveys that it came from, so it
// still makes sense after the route has been edited.
import csv
import ./changes
import ./journeys { JourneyTable }
import ./route { Journey }
import ./split { Comparison }
import ./study { Study }

// Excel needs this to read names that aren't in English.
const byte_order_mark = "\u{feff}"

const assumption =
  "Today's buses are shared between the halves by peak load. Every link takes the same time."

const rough_warning = "Scaling didn't settle, so the estimates are rough."

pub table NotReady | message: Str {
  no_table         | "Reconcile the counts before you save a comparison."
  no_split         | "Mark a split with m before you save a comparison."
}

pub fn comparison_csv(current: Study) -> Text {
  :estimated(found) = current.outcome else fail NotReady.no_table
  at = current.route.split else fail NotReady.no_split

  comparison = split.compare(found.accepted, at)
  var sheet = csv.Writer.for_people(',')
  sheet.write_row(["Split at", current.route.label(at)])
  sheet.write_row(["Assumption", assumption])
  if current.route.is_balancing {
    changed = current.changes()
    sheet.write_row(["Counts", changed.explain()])
    if changed.is_large { sheet.write_row(["Warning", changes.large_warning]) }
  }

  if not found.has_settled {
    sheet.write_row([
      "Warning",
      "{rough_warning} They still match {changes.matched_counts(current.route)}.",
    ])
  }

  sections = [
    summary_rows(found.accepted, comparison),
    stop_rows(current),
    journey_rows(found.accepted, comparison),
  ]

  for rows in sections {
    sheet.write_row(["", ""])
    for row in rows { sheet.write_row(row) }
  }

  byte_order_mark + sheet.take_text()
}

fn summary_rows(accepted: JourneyTable, comparison: Comparison) -> List<List<Text>> {
  in_use = accepted.route
  var rows: List<List<Text>> = [
    ["Outcome", "Who", "Riders", "Peak load", "Buses"],
    ["Today", "The whole route", "{comparison.riders}", "{comparison.peak()}"],
  ]

  for half in [comparison.before, comparison.after] {
    who = "Within {in_use.label(half.first)} to {in_use.label(half.last)}"
    rows.push([half.effect.verdict, who, "{half.riders}", "{half.peak}", half.service_text()])
  }

  rows.push(["Lose", "Must change buses", "{comparison.changing}"])
  rows
}

fn stop_rows(current: Study) -> List<List<Text>> {
  typed = current.route
  in_use = current.in_use()
  var rows: List<List<Text>> = [["Stop", "Name", "On", "Off", "Load leaving"]]
  if typed.is_balancing { rows[0].extend(["Balanced on", "Balanced off"]) }
  loads = in_use.loads()
  for at, stop in typed.stops {
    var row: List<Text> = ["{at + 1}", stop.name, "{stop.on}", "{stop.off}", "{loads[at]}"]
    if typed.is_balancing {
      row.extend(["{in_use.stops[at].on}", "{in_use.stops[at].off}"])
    }

    rows.push(row)
  }

  rows
}

fn journey_rows(accepted: JourneyTable, comparison: Comparison) -> List<List<Text>> {
  n = accepted.route.stops.size
  var rows: List<List<Text>> = [
    ["From", "To", "Surveyed riders", "Estimated riders", "Outcome", "Why"],
  ]
  for from in 0..n {
    for to in from + 1..n {
      rows.push(journey_row(accepted, comparison, Journey { from, to }))
    }
  }

  rows
}

fn journey_row(accepted: JourneyTable, comparison: Comparison, journey: Journey) -> List<Text> {
  require accepted.route.is_journey(journey)

  // **Surveys and estimates have separate columns,** so that both stay numbers and still can't be
  // confused. A survey of 0 is a survey too.
  claim result.size == 6 and match accepted.route.surveys.get(journey) {
    some(locked) => result[2].to_int() == some(Int(locked)) and result[3].is_empty()
    none => result[2].is_empty()
      and result[3].to_int() == some(Int(accepted.riders[journey.from][journey.to]))
  }

  (surveyed, estimated): (Text, Text) = match accepted.figure(journey) {
    :surveyed(riders) => ("{riders}", "")
    :estimated(riders) => ("", "{riders}")
  }

  (in_use, effect) = (accepted.route, comparison.effect_on(journey))
  [
    in_use.label(journey.from),
    in_use.label(journey.to),
    surveyed,
    estimated,
    effect.verdict,
    effect.reason,
  ]
}
