// The depot's stops, and how long it takes to walk between those where drivers can change.
import ./clock { Minutes, last_minute }
import ./depot { Depot, Walk, listed_walk }

// Stops are numbered from the depot, with the relief stops ahead of all the others.
pub type Stop = Size

pub const depot_stop: Stop = 0

// A walk by way of the depot is two listed walks.
pub type WalkMinutes = Int where 0 <= it <= 2 * last_minute

pub type Stops {
  pub readonly names: List<Text> = [],
  pub readonly mess_room: Stop? = none,
  numbers: Map<Text, Stop> = Map(),
  // This has a row and a column for each relief stop.
  walks: List<List<WalkMinutes>> = [],
}
  claim every stop, name in @names { @numbers.get(name) == stop }
  claim every name, stop in @numbers { stop < @names.size and @names[stop] == name }

pub type WalkProblem =
  | not_relief_stop(stop: Text)
  | to_itself(stop: Text)
  | two_times(from: Text, to: Text)
  | none_to_depot(stop: Text)
  | unknown_mess_room(stop: Text)

pub WalkProblem is Shown {
  fn text(self) -> Text {
    match self {
      :not_relief_stop(stop) => "a walk names {stop}, which isn't a relief stop"
      :to_itself(stop) => "the walk from {stop} to itself can't take any time"
      :two_times(from, to) => "the walk from {from} to {to} has two different times"
      :none_to_depot(stop) => "no walk is listed between {stop} and the depot"
      :unknown_mess_room(stop) => "the mess room is at {stop}, which isn't a relief stop"
    }
  }
}

// Says whether these are the depot's own relief stops and mess room, with its walking times.
pub spec fn Stops.are_those_of(self, depot: Depot) -> Bool {
  0 < @walks.size <= @names.size
    and @names[depot_stop] == depot.name
    and (every stop, name in @names { @is_relief(stop) == depot.is_relief(name) })
    and if @mess_room is some(room) {
      @is_relief(room) and depot.mess_room == @names[room]
    } else {
      depot.mess_room is none
    }
    and every from in 0..@walks.size {
      every to in 0..@walks.size {
        @walking_time(from, to) == depot.walking_time(@names[from], @names[to])
      }
    }
}

pub fn Stops.new(depot: Depot) -> Stops {
  claim succeeds == (depot.has_sound_walks() and depot.has_sound_mess_room())
  claim if succeeds { result.are_those_of(depot) }

  var stops = relief_stops_of(depot)
  stops.walks = stops.walk_table(depot)

  // So far only the relief stops have numbers, so no other can be found.
  if depot.mess_room is some(name) {
    stops.mess_room = stops.find(name) else fail WalkProblem.unknown_mess_room(name)
  }

  for tram in depot.trams {
    for working in tram.workings {
      for call in working { stops.add(call.stop) }
    }
  }

  stops
}

fn relief_stops_of(depot: Depot) -> Stops {
  claim result.has_only_relief_stops(depot)

  var stops = Stops {}
  stops.add(depot.name)
  for name in depot.relief_stops { stops.add(name) }

  stops
}

spec fn Stops.has_only_relief_stops(self, depot: Depot) -> Bool {
  @names.size > 0
    and @names[depot_stop] == depot.name
    and (every name in @names { depot.is_relief(name) })
    and every name in depot.relief_stops { @numbers.has(name) }
}

pub fn Stops.name(self, stop: Stop) -> Str { @names[stop] }

pub fn Stops.find(self, name: Str) -> Stop? {
  claim if result is some(stop) { stop < @names.size and @names[stop] == name }

  @numbers.get(name)
}

pub fn Stops.is_relief(self, stop: Stop) -> Bool { stop < @walks.size }

// Returns the walking time between two relief stops.
pub fn Stops.walk(self, from: Stop, to: Stop) -> WalkMinutes {
  claim result == @walking_time(from, to)

  @walks[from][to]
}

// The same for claims, which need a value for any two stops.
pub spec fn Stops.walking_time(self, from: Stop, to: Stop) -> Int {
  claim 0 <= result <= 2 * last_minute

  if from < @walks.size and to < @walks[from].size { @walks[from][to] } else { 0 }
}

fn Stops.add(edit self, name: Str) {
  if @numbers.has(name) { return }
  @numbers[name] = @names.size
  @names.push(name)
}

// This and `walk_table` are called while only the relief stops have numbers.
fn Stops.listed_walks(self, depot: Depot) -> Map<(Stop, Stop), Minutes> {
  proved require @has_only_relief_stops(depot)

  claim succeeds == every walk in depot.walks { depot.is_sound_walk(walk) }
  claim if succeeds { @are_listed(depot.walks, result) }

  var listed = Map<(Stop, Stop), Minutes>()
  for at, walk in depot.walks {
    invariant @are_listed(depot.walks[..at], listed)
    invariant every done in depot.walks[..at] { depot.is_sound_walk(done) }

    from = @find(walk.from) else fail WalkProblem.not_relief_stop(walk.from)
    to = @find(walk.to) else fail WalkProblem.not_relief_stop(walk.to)
    if from == to and walk.minutes > 0 { fail WalkProblem.to_itself(walk.from) }
    if listed.get_or_insert((from, to), walk.minutes) != walk.minutes {
      fail WalkProblem.two_times(walk.from, walk.to)
    }
  }

  listed
}

spec fn Stops.are_listed(self, walks: [Walk], listed: Map<(Stop, Stop), Minutes>) -> Bool {
  every from, from_name in @names {
    every to, to_name in @names {
      listed.get((from, to)) == listed_walk(walks, from_name, to_name)
    }
  }
}

fn Stops.walk_table(self, depot: Depot) -> List<List<WalkMinutes>> {
  proved require @has_only_relief_stops(depot)

  claim succeeds == depot.has_sound_walks()
  claim if succeeds {
    result.size == @names.size and every from, row in result { @is_row_of(depot, from, row) }
  }

  listed = @listed_walks(depot)
  var rows = List<List<WalkMinutes>>()
  for from in 0..@names.size {
    invariant rows.size == from and every done, times in rows { @is_row_of(depot, done, times) }
    invariant every name in @names[..from] { depot.direct_walk(name, depot.name) is not none }

    var row = List<WalkMinutes>()
    for to in 0..@names.size {
      invariant row.size == to
        and every done, minutes in row { minutes == depot.walking_time(@names[from], @names[done]) }
      invariant to == 0 or depot.direct_walk(@names[from], depot.name) is not none

      row.push(@walk_between(listed, from, to))
    }

    rows.push(row)
  }

  rows
}

spec fn Stops.is_row_of(self, depot: Depot, from: Int, row: [WalkMinutes]) -> Bool {
  0 <= from < @names.size
    and row.size == @names.size
    and every to, minutes in row { minutes == depot.walking_time(@names[from], @names[to]) }
}

// Where no walk is listed between two stops, a driver goes by way of the depot.
fn Stops.walk_between(
  self,
  listed: Map<(Stop, Stop), Minutes>,
  from: Stop,
  to: Stop,
) -> WalkMinutes {
  if direct_walk(listed, from, to) is some(minutes) { return minutes }
  there = direct_walk(listed, from, depot_stop) else fail WalkProblem.none_to_depot(@names[from])
  onward = direct_walk(listed, depot_stop, to) else fail WalkProblem.none_to_depot(@names[to])
  there + onward
}

fn direct_walk(listed: Map<(Stop, Stop), Minutes>, from: Stop, to: Stop) -> Minutes? {
  if from == to { return 0 }
  listed.get((from, to)) else listed.get((to, from))
}
