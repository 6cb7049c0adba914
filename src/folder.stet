// The folder that holds one route's files.
import io
import ./route { Route }
import ./route_file

pub data CantOpen { reason: LogLine }

// Creates the folder if it's new, and keeps other copies of the program out until the lock is
// dropped. They would overwrite each other's edits.
pub fn reserve(folder: Path) -> io.Lock {
  io.make_folders(folder) catch e { fail CantOpen { reason: "{e}" } }
  io.lock("{folder}/", 0s) catch e {
    if e.reason is :busy {
      fail CantOpen { reason: "that route is open in another window" }
    }

    fail CantOpen { reason: "{e}" }
  }
}

// A file that can't be read is a failure and not an empty route, since the next edit would erase
// it.
pub fn load_route(folder: Path) -> Route {
  claim never uses files except [io.read]

  bytes = io.read("{folder}/route.json") catch e {
    if e.reason is :missing { return Route.new() }
    fail CantOpen { reason: "{e}" }
  }

  route_file.decode(bytes) catch invalid {
    fail CantOpen { reason: "route.json isn't valid: {invalid.reason}" }
  }
}

pub fn save_route(folder: Path, observed: Route) {
  io.save("{folder}/route.json", route_file.encode(observed))
}

// Saves under the first free number, so no comparison is ever overwritten, and returns the file's
// name.
pub fn save_comparison(folder: Path, csv: Str) -> Text {
  claim never uses files except [io.save_new, io.exists]

  var number = 0
  loop {
    number += 1
    name = "comparison-{number}.csv"
    if io.exists("{folder}/{name}") { continue }
    io.save_new("{folder}/{name}", csv) catch io.Error { reason: :exists, .. } { continue }
    return name
  }
}
