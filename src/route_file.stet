// A route as JSON that a person can read and edit. Stops are numbered from 1, as on the screen.
import json { Json }
import ./route { Count, Journey, Route, Stop }

type StopNumber = Size where it >= 1
data Survey { from: StopNumber, to: StopNumber, riders: Count }

data RouteFile {
  stops: List<Stop>,
  surveys: List<Survey> = [],
  split_at: StopNumber? = none,
  // This is left out while it's off, so that earlier versions can still open the file.
  balancing: Bool? = none,
}

RouteFile is Json { is_saved = true }

pub data Invalid { reason: LogLine }

pub fn encode(typed: Route) -> Text {
  var surveys = typed.surveys.map((journey, riders) => {
    Survey { from: journey.from + 1, to: journey.to + 1, riders }
  })

  surveys.sort_by(survey => (survey.from, survey.to))
  split_at = typed.split.map(at => StopNumber(at + 1))
  balancing: Bool? = if typed.is_balancing { true } else { none }
  json.pretty(json.encode(RouteFile { stops: typed.stops, surveys, split_at, balancing })) + "\n"
}

// The route is built by the same edits as at the keyboard, so a file can't get past their rules.
pub fn decode(bytes: [u8]) -> Route {
  file = json.decode_saved<RouteFile>(bytes) catch e { fail Invalid { reason: "{e}" } }
  var typed = Route.new()
  for at, stop in file.stops { typed.insert_stop(at, stop) }
  for Survey { from, to, riders } in file.surveys {
    typed.lock(Journey { from: from - 1, to: to - 1 }, riders) catch refusal {
      problem: LogLine = if refusal is :locked {
        "is there twice"
      } else {
        "isn't a journey on the route"
      }

      fail Invalid { reason: "the survey from stop {from} to stop {to} {problem}" }
    }
  }

  typed.mark_split(file.split_at.map(number => Size(number - 1))) catch _ {
    fail Invalid { reason: "split_at isn't a stop between the first and the last" }
  }

  typed.set_balancing(file.balancing == true)
  typed
}
