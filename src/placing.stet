// Places as many riders as possible at exits that have room for them. This is a maximum flow, in
// exact numbers that are too large for the 32-bit capacities of the graph library's.
import ./route { Journey }

// `waiting` has the riders from each stop who aren't placed yet, and `room` has how many more can
// get off at each.
pub type Placement {
  journeys: List<Journey>,
  riders: List<i128>,
  // The positions in `journeys` of those that start at each stop, and of those that end there.
  leaving: List<List<Size>>,
  arriving: List<List<Size>>,
  pub readonly waiting: List<i128>,
  pub readonly room: List<i128>,
}

// A flag for each stop, as a place to get on and as a place to get off.
pub data Stops { origins: List<Bool>, exits: List<Bool> }

// A way to place more riders. Others make room for them by leaving the `removed` journeys, and all
// of them take the `added` ones, so only `exit` ends up fuller.
data Chain { added: List<Size>, removed: List<Size>, exit: Size }

// Nobody is placed until `fill` is called.
pub fn Placement.new(
  take journeys: List<Journey>,
  take waiting: List<i128>,
  take room: List<i128>,
) -> Placement {
  require waiting.size == room.size

  var leaving = List.filled(room.size, List<Size>())
  var arriving = List.filled(room.size, List<Size>())
  for cell, journey in journeys {
    leaving[journey.from].push(cell)
    arriving[journey.to].push(cell)
  }

  Placement {
    riders: List.filled(journeys.size, i128(0)),
    journeys,
    leaving,
    arriving,
    waiting,
    room,
  }
}

pub fn Placement.add_room(edit self, exit: Size) { @room[exit] += 1 }

// Places everyone who can be placed. Riders may be moved between exits, but no exit ends up with
// fewer. Returns the crowded stops: the origins that compete with anyone who's still waiting, and
// every exit that they can reach, all of which are full.
pub fn Placement.fill(edit self) -> Stops {
  n = @room.size
  var crowded = Stops { origins: List.filled(n, false), exits: List.filled(n, false) }

  // Later stops have fewer exits to choose from, so if they go first, few riders have to be moved.
  for origin in reverse 0..n {
    while @waiting[origin] > 0 and not crowded.origins[origin] {
      var seen = copy crowded
      match @find_chain(origin, edit seen) {
        some(chain) => @place(origin, chain)
        none => crowded = seen
      }
    }
  }

  crowded
}

// Finds a shortest chain through stops that haven't been seen, and flags those that it looks at.
fn Placement.find_chain(self, start: Size, edit seen: Stops) -> Chain? {
  // The journey by which the search came to each stop.
  var to_origin = List.filled(@room.size, Size(0)), to_exit = List.filled(@room.size, Size(0))
  var origins: List<Size> = [start]
  seen.origins[start] = true
  while not origins.is_empty() {
    var full_exits = List<Size>()
    for origin in origins {
      for cell in @leaving[origin] {
        exit = @journeys[cell].to
        if seen.exits[exit] { continue }
        (seen.exits[exit], to_exit[exit]) = (true, cell)
        if @room[exit] > 0 { return @trace_back(start, exit, to_origin, to_exit) }
        full_exits.push(exit)
      }
    }

    origins.clear()
    for exit in full_exits {
      for cell in @arriving[exit] {
        origin = @journeys[cell].from
        if seen.origins[origin] or @riders[cell] == 0 { continue }
        (seen.origins[origin], to_origin[origin]) = (true, cell)
        origins.push(origin)
      }
    }
  }

  none
}

fn Placement.trace_back(
  self,
  start: Size,
  exit: Size,
  to_origin: [Size],
  to_exit: [Size],
) -> Chain {
  var chain = Chain { added: [], removed: [], exit }, at = exit
  loop {
    chain.added.push(to_exit[at])
    origin = @journeys[to_exit[at]].from
    if origin == start { return chain }
    chain.removed.push(to_origin[origin])
    at = @journeys[to_origin[origin]].to
  }
}

fn Placement.place(edit self, origin: Size, chain: Chain) {
  var amount = min(@waiting[origin], @room[chain.exit])
  for cell in chain.removed { amount = min(amount, @riders[cell]) }

  for cell in chain.added { @riders[cell] += amount }
  for cell in chain.removed { @riders[cell] -= amount }
  @waiting[origin] -= amount
  @room[chain.exit] -= amount
}
