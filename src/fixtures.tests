// Routes for the tests of every module.
import ./route { Count, Journey, Route, Stop }

// Returns a route with these boarding and exit counts, whose stops are named A, B, C and so on.
// Each survey is the positions of two stops, and a number of riders.
pub fn route_of(counts: [(Count, Count)], surveys: [(Size, Size, Count)] = []) -> Route {
  var built = Route.new()
  for at, (on, off) in counts {
    built.insert_stop(at, Stop { name: "{Char(u8('A' + at % 26))}", on, off })
  }

  for (from, to, riders) in surveys { built.lock(Journey { from, to }, riders) }

  built
}
