// A depot's day, checked and ready to plan.
import ./clock { Minutes, Time }
import ./depot { Depot, Terms, Tram }
import ./pieces { Piece, Point }
import ./stops { Stops, depot_stop }

pub type Network {
  pub readonly stops: Stops,
  pub readonly terms: Terms,
  pub readonly tram_names: List<Text>,
  // All the work that needs a driver, by tram and then by time. A leg is a piece that can't be cut,
  // since it passes no relief stop on the way.
  pub readonly legs: List<Piece>,
}

pub type TramProblem =
  | listed_twice(tram: Text)
  | outside_day(tram: Text, time: Time)
  | runs_backward(tram: Text, from: Time, to: Time)
  | jumps(tram: Text, from: Text, to: Text, time: Time)

pub TramProblem is Shown {
  fn text(self) -> Text {
    match self {
      :listed_twice(tram) => "tram {tram} is listed twice"
      :outside_day(tram, time) => "tram {tram} has a call at {time}, outside 00:00 to 99:59"
      :runs_backward(tram, from, to) =>
        "tram {tram} goes back in time from {from} to {to} (after midnight, count on from 24:00)"
      :jumps(tram, from, to, time) =>
        "tram {tram} ends a working at {from}, but starts the next at {to} at {time}"
    }
  }
}

pub fn Network.new(depot: Depot) -> Network {
  stops = Stops(depot)
  var names = Set<Text>(), legs = List<Piece>()
  for number, tram in depot.trams {
    if names.has(tram.name) { fail TramProblem.listed_twice(tram.name) }
    names.add(tram.name)
    legs.append(tram_legs(stops, number, tram))
  }

  Network { stops, terms: depot.terms, tram_names: depot.trams.map(tram => tram.name), legs }
}

// Joins a tram's workings into runs, which are the spells between its stays in the depot, and
// divides each run into legs.
fn tram_legs(stops: Stops, number: Size, tram: Tram) -> List<Piece> {
  var legs = List<Piece>(), run = List<Point>()
  for working in tram.workings {
    for at, call in working {
      time = Minutes.of(call.time.minutes) else fail TramProblem.outside_day(tram.name, call.time)
      stop = stops.find(call.stop) else panic("every stop that a tram calls at has a number")
      if run.last() is some(last) {
        if time < last.time {
          fail TramProblem.runs_backward(tram.name, Time { minutes: last.time }, call.time)
        }

        if at == 0 and stop != last.stop {
          fail TramProblem.jumps(tram.name, stops.name(last.stop), call.stop, call.time)
        }

        if at == 0 and stop == depot_stop and time > last.time {
          legs.append(run_legs(stops, number, run))
          run.clear()
        }
      }

      run.push(Point { time, stop })
    }
  }

  legs + run_legs(stops, number, run)
}

// Divides a run at its relief stops. Of several in the same minute, only the first is used.
fn run_legs(stops: Stops, tram: Size, run: [Point]) -> List<Piece> {
  end = run.last() else return []
  var legs = List<Piece>(), start = run[0]
  for point in run {
    if stops.is_relief(point.stop) and start.time < point.time < end.time {
      legs.push(Piece { tram, start, end: point })
      start = point
    }
  }

  if start.time < end.time { legs.push(Piece { tram, start, end }) }
  legs
}
