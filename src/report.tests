import ./estimate
import ./fixtures {
  busy_start_route, invented_route, route_of, short_exit_counts, unsettled_counts, with_balancing,
}
import ./route { Count, Route, Stop }

fn csv_for_split(typed: Route, at: Size) -> Text {
  var marked = copy typed
  marked.mark_split(at)
  comparison_csv(Study.new(marked))
}

test "a comparison has the outcome, the counts and every journey" {
  typed = busy_start_route()
  expect csv_for_split(typed, 1).replace("\r\n", "\n") == """
    \u{feff}Split at,B (stop 2)
    Assumption,{assumption}
    ,
    Outcome,Who,Riders,Peak load,Buses
    Today,The whole route,135,120
    Gain,Within A (stop 1) to B (stop 2),90,120,80% more
    Lose,Within B (stop 2) to D (stop 4),15,40,40% fewer
    Lose,Must change buses,30
    ,
    Stop,Name,On,Off,Load leaving
    1,A,120,0,120
    2,B,10,90,40
    3,C,5,15,30
    4,D,0,30,0
    ,
    From,To,Surveyed riders,Estimated riders,Outcome,Why
    A (stop 1),B (stop 2),,90,Gain,shorter wait
    A (stop 1),C (stop 3),,10,Lose,must change buses
    A (stop 1),D (stop 4),20,,Lose,must change buses
    B (stop 2),C (stop 3),,5,Lose,longer wait
    B (stop 2),D (stop 4),,5,Lose,longer wait
    C (stop 3),D (stop 4),,5,Lose,longer wait

    """
}

test "a survey of 0 is in the column of surveys, and an estimate of 0 isn't" {
  typed = route_of([(5, 0), (0, 5), (0, 0)], [(0, 2, 0)])
  sheet = csv_for_split(typed, 1)
  expect sheet.contains("A (stop 1),C (stop 3),0,,") and sheet.contains("B (stop 2),C (stop 3),,0,")
}

test "a comparison reads back as the counts and the table" (
  seed: u64,
  size: u8,
  choice: u8,
  busiest: u8,
) {
  n = 3 + Int(size) % 10
  at = 1 + Int(choice) % (n - 2)
  typed = invented_route(seed, n, busiest, 40)
  found = estimate.estimate(typed)
  rows = csv.rows(csv_for_split(typed, at), ',')
  first_stop = (rows.find_where(row => row[0] == "Stop") else panic("it has no stops")) + 1
  first_journey = (rows.find_where(row => row[0] == "From") else panic("it has no journeys")) + 1
  expect rows.size == first_journey + n * (n - 1) / 2

  // The summary's rows for the two halves come just before those who change, a gap and a heading.
  (before, after) = (rows[first_stop - 5], rows[first_stop - 4])
  var next = first_journey, aboard = 0
  for from, stop in typed.stops {
    aboard += stop.on - stop.off
    expect rows[first_stop + from]
      == ["{from + 1}", stop.name, "{stop.on}", "{stop.off}", "{aboard}"]
    for to in from + 1..n {
      row = rows[next]
      next += 1
      expect row[0].ends_with("(stop {from + 1})") and row[1].ends_with("(stop {to + 1})")
      match typed.surveys.get(Journey { from, to }) {
        some(locked) => { expect row[2] == "{locked}" and row[3] == "" }
        none => {
          expect row[2] == "" and row[3] == "{found.accepted.riders[from][to]}"
        }
      }

      expect row[4] == if to <= at { before[0] } else if from >= at { after[0] } else { "Lose" }
      expect (row[5] == "must change buses") == (from < at < to)
    }
  }
}

test "a stop's name can't run as a formula or break a row" {
  var typed = route_of([(1, 0), (0, 1)])
  typed.insert_stop(1, Stop { name: "=1+1, लाल क़िला" })
  expect csv_for_split(typed, 1).contains(`"2","'=1+1, लाल क़िला","0","0","1"`)
}

test "rough estimates come with a warning" {
  typed = route_of(unsettled_counts)
  expect csv_for_split(typed, 1).contains("the estimates are rough. They still match every count.")
}

fn balanced_sheet(counts: [(Count, Count)], surveys: [(Size, Size, Count)] = []) -> Text {
  typed = with_balancing(route_of(counts, surveys))
  csv.rows(csv_for_split(typed, 1), ',').map(row => row.join("|")).join("\n")
}

test "a balanced comparison says so, and has both the typed and the balanced counts" {
  expect balanced_sheet(short_exit_counts).contains("""
    Assumption|{assumption}
    Counts|Balancing is on, and changed the counts by 10 passengers.
    |
    Outcome|Who|Riders|Peak load|Buses
    Today|The whole route|100|60
    Lose|Within A (stop 1) to B (stop 2)|20|50|12% fewer
    Gain|Within B (stop 2) to D (stop 4)|50|60|6% more
    Lose|Must change buses|30
    |
    Stop|Name|On|Off|Load leaving|Balanced on|Balanced off
    1|A|50|0|50|50|0
    2|B|30|18|60|30|20
    3|C|20|27|50|20|30
    4|D|0|45|0|0|50
    |
    """)

  expect balanced_sheet([(10, 3), (20, 0), (7, 30)], [(0, 2, 15)])
    .contains("1|A|10|3|15|15|0\n2|B|20|0|35|20|0\n3|C|7|30|0|0|35\n")
}

test "the balanced columns are filled even if nothing changed" {
  sheet = balanced_sheet([(50, 0), (30, 18), (20, 27), (0, 55)])
  expect sheet.contains("Balancing is on, and changed nothing.")
  expect sheet.contains("2|B|30|18|62|30|18\n") and not sheet.contains("Warning")
}

test "a large adjustment comes with a warning" {
  expect balanced_sheet([(10, 0), (50, 20), (40, 20), (0, 40)])
    .contains("by 40 passengers.\nWarning|Large adjustment: check the counts\n")
}

test "rough estimates aren't said to match a count that balancing changed" {
  var counts = unsettled_counts
  counts[0].1 = 1  // Nobody can get off at the first stop, so balancing takes this away.
  sheet = balanced_sheet(counts)
  expect sheet.contains("by 1 passenger.") and sheet.contains("still match every balanced count.")
}
