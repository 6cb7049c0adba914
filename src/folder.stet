// The folder that holds one route's files.
import io
import ./route { Route }
import ./route_file

pub data CantOpen { reason: LogLine }
pub data CantSave { reason: LogLine }

// Creates the folder if it's new, and keeps other copies of the program out until the lock is
// dropped. They would overwrite each other's edits.
pub fn reserve(folder: Path) -> io.Lock {
  claim if succeeds { io.lock(shared: false) returned _ }
  claim never uses files except [io.make_folders, io.lock]

  io.make_folders(folder) catch e { fail CantOpen { reason: "{e}" } }
  io.lock("{folder}/", 0s) catch e {
    if e.reason is :busy {
      fail CantOpen { reason: "that route is open in another window" }
    }

    fail CantOpen { reason: "{e}" }
  }
}

// A file that can't be read is a failure and not an empty route, since the next edit would erase
// it.
pub fn load_route(folder: Path) -> Route {
  claim if succeeds {
    route_file.decode returned result or io.read failed io.Error { reason: :missing, .. }
  }

  claim never uses files except [io.read]

  bytes = io.read("{folder}/route.json") catch e {
    if e.reason is :missing { return Route.new() }
    fail CantOpen { reason: "{e}" }
  }

  route_file.decode(bytes) catch invalid {
    fail CantOpen { reason: "route.json isn't valid: {invalid.reason}" }
  }
}

// Only replaces a file that has one of the `expected` routes. The lock doesn't stop the planner
// from editing the file, or from renaming the folder and giving its name to another.
pub fn save_route(folder: Path, typed: Route, expected: [Frozen<Route>]) {
  claim if succeeds { io.update returned _ }
  claim never uses files except [io.update]

  io.update("{folder}/route.json", wait: 0s, f: had => {
    if had is some(bytes) and not is_one_of(bytes, expected) {
      fail CantSave { reason: "route.json was changed outside this window" }
    }

    route_file.encode(typed).into_bytes()
  }) catch io.Error(e) {
    fail CantSave { reason: "{e}" }
  }
}

fn is_one_of(bytes: [u8], routes: [Frozen<Route>]) -> Bool {
  found = route_file.decode(bytes) catch _ { return false }
  routes.has(Frozen.of(found))
}

// Saves under the first free number, so no comparison is ever overwritten, and returns the file's
// name.
pub fn save_comparison(folder: Path, csv: Str) -> Text {
  claim never uses files except [io.save_new, io.exists]

  var number = 0
  loop {
    number += 1
    name = "comparison-{number}.csv"
    if io.exists("{folder}/{name}") { continue }
    io.save_new("{folder}/{name}", csv) catch io.Error { reason: :exists, .. } { continue }
    return name
  }
}
