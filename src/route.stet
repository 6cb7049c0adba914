// What the planner has observed on one direction of a route. Nothing here is estimated.

// A number of passengers. Nine digits fit the 32-bit capacities of the flow solver.
pub const max_count = 999_999_999
pub type Count = Int where 0 <= it <= max_count

pub type Name = Text where not it.is_blank(), "can't be blank"

pub data Stop { name: Name, on: Count = 0, off: Count = 0 }

// The stops are in the order that the bus calls at them.
pub type Route { pub readonly stops: List<Stop> = [] }

pub fn Route.new() -> Route { Route {} }

pub fn Route.insert_stop(edit self, at: Size, take stop: Stop) {
  require at <= @stops.size

  @stops.insert(at, stop)
}

pub fn Route.replace_stop(edit self, at: Size, take stop: Stop) {
  require at < @stops.size

  @stops[at] = stop
}

pub fn Route.remove_stop(edit self, at: Size) {
  require at < @stops.size

  @stops.remove(at)
}

// Returns how many riders are aboard as the bus leaves each stop. A load is negative if more have
// been counted off than on.
pub fn Route.loads(self) -> List<Int> {
  var loads = List<Int>(), aboard = 0
  for stop in @stops {
    aboard += stop.on - stop.off
    loads.push(aboard)
  }

  loads
}
