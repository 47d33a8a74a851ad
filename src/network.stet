// A depot's day, checked and ready to plan.
import ./clock { Minutes, Time }
import ./depot { Depot, Terms, Tram, Working, carries_on, has_sound_times }
import ./pieces { Piece, Point, TramMinute, in_order, times_covered }
import ./stops { Stops }

pub type Network {
  // What the depot supplied, so that claims can speak of it.
  pub readonly depot: ProofOnly<Depot>,
  pub readonly stops: Stops,
  pub readonly terms: Terms,
  pub readonly tram_names: List<Text>,
  // All the work that still needs a driver, by tram and then by time. A leg is a piece that can't
  // be cut, since it passes no relief stop on the way.
  pub readonly legs: List<Piece>,
}
  claim @stops.are_those_of(@depot) and @terms == @depot.terms
  claim @tram_names == @depot.trams.map(tram => tram.name) and @depot.has_distinct_trams()
  claim in_order(@legs) and every leg in @legs { is_leg_of(@depot, @stops, leg) }
  claim every leg in @legs { is_cut_at_relief_stops(@depot, @stops, leg) }

// A leg runs from one of its tram's calls to another, and passes no relief stop between them. Each
// end is a relief stop if the tram calls at one in that minute.
pub spec fn is_leg_of(depot: Depot, stops: Stops, leg: Piece) -> Bool {
  tram = depot.trams.get(leg.tram) else return false
  is_call_of(tram, stops, leg.start)
    and is_call_of(tram, stops, leg.end)
    and every time in leg.start.time..=leg.end.time {
      not depot.has_relief_call(tram.workings, time) or not has_no_relief_at(stops, leg, time)
    }
}

// Says whether the leg is under way at this time, or begins or ends then at an ordinary stop.
pub spec fn has_no_relief_at(stops: Stops, leg: Piece, time: Int) -> Bool {
  leg.start.time < time < leg.end.time
    or (time == leg.start.time and not stops.is_relief(leg.start.stop))
    or (time == leg.end.time and not stops.is_relief(leg.end.stop))
}

// Each end of a leg is a relief stop, unless that's where the tram's run starts or ends.
pub spec fn is_cut_at_relief_stops(depot: Depot, stops: Stops, leg: Piece) -> Bool {
  runs_before = needs_driver(depot, TramMinute { tram: leg.tram, time: leg.start.time - 1 })
  runs_after = needs_driver(depot, TramMinute { tram: leg.tram, time: leg.end.time })
  (stops.is_relief(leg.start.stop) or not runs_before)
    and (stops.is_relief(leg.end.stop) or not runs_after)
}

pub spec fn is_call_of(tram: Tram, stops: Stops, point: Point) -> Bool {
  point.stop < stops.names.size and tram.calls_at(point.time, stops.names[point.stop])
}

pub type TramProblem =
  | listed_twice(tram: Text)
  | outside_day(tram: Text, time: Time)
  | runs_backward(tram: Text, from: Time, to: Time)
  | jumps(tram: Text, from: Text, to: Text, time: Time)

pub TramProblem is Shown {
  fn text(self) -> Text {
    match self {
      :listed_twice(tram) => "tram {tram} is listed twice"
      :outside_day(tram, time) => "tram {tram} has a call at {time}, outside 00:00 to 99:59"
      :runs_backward(tram, from, to) =>
        "tram {tram} goes back in time from {from} to {to} (after midnight, count on from 24:00)"
      :jumps(tram, from, to, time) =>
        "tram {tram} ends a working at {from}, but starts the next at {to} at {time}"
    }
  }
}

pub spec fn needs_driver(depot: Depot, minute: TramMinute) -> Bool {
  tram = depot.trams.get(minute.tram) else return false
  any at in 0..tram.workings.size { is_out_for(depot, tram, at, minute.time) }
}

// Says whether a tram is on a working, or is standing outside the depot ready for it.
spec fn is_out_for(depot: Depot, tram: Tram, at: Int, time: Int) -> Bool {
  require 0 <= at < tram.workings.size

  first = tram.workings[at][0]
  is_standing = at > 0
    and first.stop != depot.name
    and end_time(tram.workings[at - 1]) <= time < first.time.minutes
  is_standing or first.time.minutes <= time < end_time(tram.workings[at])
}

spec fn end_time(working: Working) -> Int { working[working.size - 1].time.minutes }

pub spec fn Network.has_every_leg(self) -> Bool {
  every minute: TramMinute {
    times_covered(@legs, minute) == Int(needs_driver(@depot, minute))
  }
}

pub fn Network.new(depot: Depot) -> Network {
  claim succeeds == depot.is_sound()
  claim if succeeds { result.depot == depot and result.has_every_leg() }

  stops = Stops(depot)
  var names = Set<Text>(), legs = List<Piece>()
  for number, tram in depot.trams {
    invariant every minute: TramMinute {
      times_covered(legs, minute) == Int(minute.tram < number and needs_driver(depot, minute))
    }

    invariant in_order(legs)
      and every leg in legs { leg.tram < number and is_leg_of(depot, stops, leg) }
    invariant every later in 0..number {
      names.has(depot.trams[later].name)
        and every earlier in 0..later { depot.trams[earlier].name != depot.trams[later].name }
    }

    invariant every name in names {
      any done in 0..number { depot.trams[done].name == name }
    }

    invariant every done in 0..number { depot.trams[done].is_sound() }

    if names.has(tram.name) { fail TramProblem.listed_twice(tram.name) }
    names.add(tram.name)
    legs.append(tram_legs(depot, stops, number))
  }

  Network {
    depot: proof_only(depot),
    stops,
    terms: depot.terms,
    tram_names: depot.trams.map(tram => tram.name),
    legs,
  }
}

// Leaves out the legs that already have a driver.
pub fn Network.without(self, drivers: Map<Piece, Int>) -> Network {
  claim result.depot == @depot and result.tram_names == @tram_names
  claim result.legs == @legs.filter(leg => not drivers.has(leg))

  Network { ..self, legs: @legs.filter(leg => not drivers.has(leg)) }
}

// Joins a tram's workings into runs, which its stays in the depot separate, and divides each run
// into legs.
fn tram_legs(depot: Depot, stops: Stops, number: Size) -> List<Piece> {
  require number < depot.trams.size
  proved require stops.are_those_of(depot)

  claim succeeds == depot.trams[number].is_sound()
  claim if succeeds {
    every minute: TramMinute {
      times_covered(result, minute) == Int(minute.tram == number and needs_driver(depot, minute))
    }
  }

  claim if succeeds {
    in_order(result) and every leg in result { leg.tram == number and is_leg_of(depot, stops, leg) }
  }

  claim if succeeds {
    every leg in result { is_cut_at_relief_stops(depot, stops, leg) }
  }

  tram = depot.trams[number]
  var legs = List<Piece>(), run = List<Point>()
  for at, working in tram.workings {
    invariant if at == 0 {
      run.is_empty() and legs.is_empty()
    } else {
      run.size > 0
        and run[0].time <= run[run.size - 1].time
        and run[run.size - 1].time == end_time(tram.workings[at - 1])
        and every minute: TramMinute {
          minute.time < run[0].time or times_covered(legs, minute) == 0
        }
    }

    invariant every minute: TramMinute {
      times_covered(legs, minute) + Int(is_during(number, run, minute)) == Int(
        minute.tram == number and any done in 0..at { is_out_for(depot, tram, done, minute.time) }
      )
    }

    invariant in_order(legs)
      and every leg in legs { leg.tram == number and leg.end.time < run[0].time }

    // Runs never touch, and each is divided only at relief stops.
    invariant meet_at_relief_stops(stops, legs)

    invariant runs_forward(run) and every point in run { is_call_of(tram, stops, point) }
    invariant every leg in legs {
      is_call_of(tram, stops, leg.start) and is_call_of(tram, stops, leg.end)
    }

    invariant every time: Int {
      if depot.has_relief_call(tram.workings[..at], time) {
        not miss_relief_at(stops, legs, time)
          and (time < run[0].time or has_relief_point(stops, run, time))
      }
    }

    invariant at == 0
      or stops.names[run[run.size - 1].stop]
        == tram.workings[at - 1][tram.workings[at - 1].size - 1].stop

    points = points_of(stops, tram, working)
    if run.last() is some(last) {
      check_order(tram, Time { minutes: last.time }, working[0].time)
      if points[0].stop != last.stop {
        fail TramProblem.jumps(tram.name, stops.name(last.stop), working[0].stop, working[0].time)
      }

      if working[0].stop == depot.name and points[0].time > last.time {
        legs.append(legs_of_run(stops, number, run))
        run.clear()
      }
    }

    run.extend(points)
  }

  legs.append(legs_of_run(stops, number, run))

  // Each relief call is either before the last run, or one of its points.
  prove tram.workings[..tram.workings.size] == tram.workings
  prove every time: Int {
    not depot.has_relief_call(tram.workings, time) or not miss_relief_at(stops, legs, time)
  }

  proof are_cut_at_relief_stops(depot, stops, number, legs)
  legs
}

spec fn meet_at_relief_stops(stops: Stops, legs: [Piece]) -> Bool {
  every leg in legs {
    every next in legs { leg.end != next.start or stops.is_relief(leg.end.stop) }
  }
}

proof fn are_cut_at_relief_stops(depot: Depot, stops: Stops, tram: Size, legs: [Piece]) {
  require in_order(legs), meet_at_relief_stops(stops, legs), every leg in legs { leg.tram == tram }
  require every minute: TramMinute {
    times_covered(legs, minute) == Int(minute.tram == tram and needs_driver(depot, minute))
  }

  claim every leg in legs { is_cut_at_relief_stops(depot, stops, leg) }
}

fn points_of(stops: Stops, tram: Tram, working: Working) -> List<Point> {
  claim succeeds == has_sound_times(working)
  claim if succeeds {
    result.size == working.size
      and result[0].time <= result[result.size - 1].time
      and every at, point in result { point.time == working[at].time.minutes }
  }

  claim if succeeds {
    runs_forward(result) and every at, point in result {
      point.stop < stops.names.size and stops.names[point.stop] == working[at].stop
    }
  }

  var points = List<Point>()
  for at, call in working {
    time = Minutes.of(call.time.minutes) else fail TramProblem.outside_day(tram.name, call.time)
    stop = stops.find(call.stop) else panic("every stop that a tram calls at has a number")
    if at > 0 { check_order(tram, working[at - 1].time, call.time) }
    points.push(Point { time, stop })
  }

  points
}

fn check_order(tram: Tram, from: Time, to: Time) {
  if to.minutes < from.minutes { fail TramProblem.runs_backward(tram.name, from, to) }
}

spec fn is_during(tram: Size, run: [Point], minute: TramMinute) -> Bool {
  minute.tram == tram and run.size > 0 and run[0].time <= minute.time < run[run.size - 1].time
}

spec fn runs_forward(run: [Point]) -> Bool {
  every later, point in run {
    every earlier in 0..later { run[earlier].time <= point.time }
  }
}

spec fn has_relief_point(stops: Stops, run: [Point], time: Int) -> Bool {
  any point in run { point.time == time and stops.is_relief(point.stop) }
}

spec fn miss_relief_at(stops: Stops, legs: [Piece], time: Int) -> Bool {
  any leg in legs { has_no_relief_at(stops, leg, time) }
}

// Divides a run at its relief stops. Of several in the same minute only the first is used, except
// in the run's last minute, where it's the last.
fn legs_of_run(stops: Stops, tram: Size, run: [Point]) -> List<Piece> {
  claim every minute: TramMinute {
    times_covered(result, minute) == Int(is_during(tram, run, minute))
  }

  claim in_order(result) and meet_at_relief_stops(stops, result)
  claim every leg in result {
    leg.tram == tram and run[0].time <= leg.start.time and leg.end.time <= run[run.size - 1].time
  }

  claim every leg in result { run.has(leg.start) and run.has(leg.end) }
  claim if runs_forward(run) {
    every point in run {
      not stops.is_relief(point.stop) or not miss_relief_at(stops, result, point.time)
    }
  }

  last = run.last() else return []
  end = run.last_where(point => is_relief_at(stops, point, last.time)) else last
  var start = run.first_where(point => is_relief_at(stops, point, run[0].time)) else run[0]
  var legs = List<Piece>()
  for at, point in run {
    invariant stops.is_relief(start.stop) or not has_relief_point(stops, run, start.time)
    invariant (legs.is_empty() or stops.is_relief(start.stop))
      and every leg in legs { stops.is_relief(leg.end.stop) }
    invariant start.time == run[0].time or run[0].time < start.time < end.time
    invariant every minute: TramMinute {
      times_covered(legs, minute)
        == Int(minute.tram == tram and run[0].time <= minute.time < start.time)
    }

    invariant every leg in legs {
      leg.tram == tram
        and run[0].time <= leg.start.time
        and (leg.end == start or leg.end.time < start.time)
    }

    invariant if runs_forward(run) {
      (every later in run[at..] { start.time <= later.time }) and every done in run[..at] {
        not stops.is_relief(done.stop)
          or (not miss_relief_at(stops, legs, done.time) and not start.time < done.time < end.time)
      }
    }

    if stops.is_relief(point.stop) and start.time < point.time < end.time {
      legs.push(Piece { tram, start, end: point })
      start = point
    }
  }

  if start.time < end.time { legs.push(Piece { tram, start, end }) }
  legs
}

fn is_relief_at(stops: Stops, point: Point, time: Int) -> Bool {
  point.time == time and stops.is_relief(point.stop)
}
