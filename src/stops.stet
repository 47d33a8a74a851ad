// The depot's stops, and how long it takes to walk between those where drivers can change.
import ./clock { Minutes, last_minute }
import ./depot { Depot }

// Stops are numbered from the depot, with the relief stops ahead of all the others.
pub type Stop = Size

pub const depot_stop: Stop = 0

// A walk by way of the depot is two listed walks.
pub type WalkMinutes = Int where 0 <= it <= 2 * last_minute

pub type Stops {
  names: List<Text> = [],
  numbers: Map<Text, Stop> = Map(),
  // This has a row and a column for each relief stop.
  walks: List<List<WalkMinutes>> = [],
}

pub type WalkProblem =
  | not_relief_stop(stop: Text)
  | to_itself(stop: Text)
  | two_times(from: Text, to: Text)
  | none_to_depot(stop: Text)

pub WalkProblem is Shown {
  fn text(self) -> Text {
    match self {
      :not_relief_stop(stop) => "a walk names {stop}, which isn't a relief stop"
      :to_itself(stop) => "the walk from {stop} to itself can't take any time"
      :two_times(from, to) => "the walk from {from} to {to} has two different times"
      :none_to_depot(stop) => "no walk is listed between {stop} and the depot"
    }
  }
}

pub fn Stops.new(depot: Depot) -> Stops {
  var stops = Stops {}
  stops.add(depot.name)
  for name in depot.relief_stops { stops.add(name) }
  stops.walks = stops.walk_table(stops.listed_walks(depot))
  for tram in depot.trams {
    for working in tram.workings {
      for call in working { stops.add(call.stop) }
    }
  }

  stops
}

pub fn Stops.name(self, stop: Stop) -> Str { @names[stop] }
pub fn Stops.find(self, name: Str) -> Stop? { @numbers.get(name) }
pub fn Stops.is_relief(self, stop: Stop) -> Bool { stop < @walks.size }

// Returns the walking time between two relief stops.
pub fn Stops.walk(self, from: Stop, to: Stop) -> WalkMinutes {
  claim result == @walking_time(from, to)

  @walks[from][to]
}

// The same for claims, which need a value for any two stops.
pub spec fn Stops.walking_time(self, from: Stop, to: Stop) -> Int {
  claim 0 <= result <= 2 * last_minute

  if from < @walks.size and to < @walks[from].size { @walks[from][to] } else { 0 }
}

fn Stops.add(edit self, name: Str) {
  if @numbers.has(name) { return }
  @numbers[name] = @names.size
  @names.push(name)
}

// This and `walk_table` are called while only the relief stops have numbers.
fn Stops.listed_walks(self, depot: Depot) -> Map<(Stop, Stop), Minutes> {
  var listed = Map<(Stop, Stop), Minutes>()
  for walk in depot.walks {
    from = @find(walk.from) else fail WalkProblem.not_relief_stop(walk.from)
    to = @find(walk.to) else fail WalkProblem.not_relief_stop(walk.to)
    if from == to and walk.minutes > 0 { fail WalkProblem.to_itself(walk.from) }
    if listed.get_or_insert((from, to), walk.minutes) != walk.minutes {
      fail WalkProblem.two_times(walk.from, walk.to)
    }
  }

  listed
}

// Where no walk is listed between two stops, a driver goes by way of the depot.
fn Stops.walk_table(self, listed: Map<(Stop, Stop), Minutes>) -> List<List<WalkMinutes>> {
  List.filled_by(@names.size, from => List.filled_by(@names.size, to => {
    if direct_walk(listed, from, to) is some(minutes) { return WalkMinutes(minutes) }
    there = direct_walk(listed, from, depot_stop) else fail WalkProblem.none_to_depot(@names[from])
    onward = direct_walk(listed, depot_stop, to) else fail WalkProblem.none_to_depot(@names[to])
    WalkMinutes(there + onward)
  }))
}

fn direct_walk(listed: Map<(Stop, Stop), Minutes>, from: Stop, to: Stop) -> Minutes? {
  if from == to { return 0 }
  listed.get((from, to)) else listed.get((to, from))
}
