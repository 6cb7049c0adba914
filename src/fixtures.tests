// Routes for the tests of every module.
import ./route { Count, Route, Stop }

// Returns a route with these boarding and exit counts, whose stops are named A, B, C and so on.
pub fn route_of(counts: [(Count, Count)]) -> Route {
  var built = Route.new()
  for at, (on, off) in counts {
    built.insert_stop(at, Stop { name: "{Char(u8('A' + at % 26))}", on, off })
  }

  built
}
