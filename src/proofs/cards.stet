// The terms and lemmas that carry a duty's rules over to the steps on its card.
part of cards

spec fn is_duty(network: Network, pieces: [Piece]) -> Bool {
  keeps_rules(network, pieces) and all_follow(pieces, network.legs)
}

// Says whether the steps are true, and leave the driver here and now.
spec fn Driver.is_here(self, network: Network) -> Bool {
  last = @steps.last() else return false
  is_duty_so_far(network.depot, @steps)
    and network.stops.is_relief(@stop)
    and last.end.minutes == @time
    and last.to == network.stops.names[@stop]
}

// Says whether the last two steps let this one come next.
spec fn Driver.can(self, network: Network, activity: Activity) -> Bool {
  last = @steps.last() else return false
  has_left_meal =
    @steps.size > 1 and @steps[@steps.size - 2].activity is :meal and last.activity is not :drive
  promises.may_come_after(network.depot, last.activity, activity)
    and (activity is :drive or not has_left_meal)
}

spec fn adds_step(before: [Step], after: [Step], activity: Activity) -> Bool {
  after.last() is some(step) and step.activity == activity and after == before + [step]
}

// Says whether the driver has had a meal since the last drive, or had no time for one on the way
// here.
spec fn Driver.has_eaten_if_able(self, network: Network) -> Bool {
  stop = network.stops.names.get(@stop) else return false
  every earlier, drive in @steps {
    drive.activity is not :drive
      or (any at in earlier + 1..@steps.size { @steps[at].activity is :drive | :meal })
      or not network.depot.fits_meal(drive.to, stop, @time - drive.end.minutes)
  }
}

// What stays true of a card when it only gains steps that aren't drives.
spec fn keep_same_drives(network: Network, before: [Step], after: [Step]) -> Bool {
  (misses_no_meal(network.depot, after) or not misses_no_meal(network.depot, before))
    and every pieces: [Piece] {
      if show_driving_of(network, before, pieces) { show_driving_of(network, after, pieces) }
    }
}

// Says whether the driver has just signed on and driven a duty's first `count` pieces.
spec fn Driver.has_worked(self, network: Network, pieces: [Piece], count: Int) -> Bool {
  require 0 <= count <= pieces.size and pieces.size > 0

  @is_here(network)
    and if count == 0 {
      @steps.size == 1
        and @stop == depot_stop
        and @time == work_start(network, pieces, 0) + network.terms.sign_on
    } else {
      @steps[@steps.size - 1].activity is :drive
        and @stop == pieces[count - 1].end.stop
        and @time == pieces[count - 1].end.time
    }
}

// Says whether the steps so far agree in every way with a duty's first `count` pieces.
spec fn Driver.shows(self, network: Network, pieces: [Piece], count: Int) -> Bool {
  require 0 <= count <= pieces.size and pieces.size > 0

  @has_worked(network, pieces, count)
    and @tally(network).is_after(network, pieces, count)
    and show_driving_of(network, @steps, pieces[..count])
    and misses_no_meal(network.depot, @steps)
}

spec fn show_whole_duty(network: Network, steps: [Step], pieces: [Piece]) -> Bool {
  require pieces.size > 0

  is_whole_duty(network.depot, steps)
    and tally_of(network.terms, steps).is_of_duty(network, pieces)
    and show_driving_of(network, steps, pieces)
    and misses_no_meal(network.depot, steps)
}

// Says whether the steps have a drive for each piece, and so the same minutes of the same trams.
pub spec fn show_driving_of(network: Network, steps: [Step], pieces: [Piece]) -> Bool {
  opaque

  drives_on(steps) == drives_of(network, pieces) and every minute: TramMinute {
    if network.tram_names.get(minute.tram) is some(name) {
      times_driven(steps, name, minute.time) == times_covered(pieces, minute)
    }
  }
}

proof fn one_more_piece(network: Network, steps: [Step], step: Step, pieces: [Piece], at: Int) {
  require 0 <= at < pieces.size, step.tram == network.tram_names.get(pieces[at].tram)
  require step.start.minutes == pieces[at].start.time, step.end.minutes == pieces[at].end.time
  require step.drive() == as_drive(network, pieces[at])

  claim if show_driving_of(network, steps, pieces[..at]) {
    show_driving_of(network, steps + [step], pieces[..at + 1])
  }
}

proof fn one_more_drive(network: Network, driver: Driver, step: Step) {
  require driver.has_eaten_if_able(network), step.start.minutes == driver.time
  require network.stops.names.get(driver.stop) == step.from

  claim if misses_no_meal(network.depot, driver.steps) {
    misses_no_meal(network.depot, driver.steps + [step])
  }
}

// Says whether this is the right break for a driver who has just left one tram, and is due at
// another.
spec fn Driver.may_take(self, network: Network, rest: Break, takeover: Point) -> Bool {
  @is_here(network)
    and @steps[@steps.size - 1].activity is :drive
    and is_right_break(network, @stop, @time, rest, takeover)
}

spec fn is_right_break(
  network: Network,
  stop: Stop,
  time: Int,
  rest: Break,
  takeover: Point,
) -> Bool {
  (depot, stops) = (network.depot, network.stops)
  stops.is_relief(stop)
    and stops.is_relief(rest.stop)
    and stops.is_relief(takeover.stop)
    and rest.start == time + stops.walking_time(stop, rest.stop)
    and rest.end == takeover.time - stops.walking_time(rest.stop, takeover.stop)
    and rest.start <= rest.end
    and (rest.stop == takeover.stop or (rest.is_meal and depot.mess_room is not none))
    and rest.is_meal
      == (rest.end - rest.start >= depot.terms.min_meal
        and depot.allows_meal_at(stops.names[rest.stop]))
    and rest.is_meal
      == depot.fits_meal(stops.names[stop], stops.names[takeover.stop], takeover.time - time)
}

proof fn break_keeps_rules(network: Network, pieces: [Piece], at: Int, rest: Break) {
  require keeps_rules(network, pieces), 0 <= at < pieces.size - 1
  require rest.stop == break_stop(network, pieces, at),
    rest.is_meal == has_meal_after(network, pieces, at)
  require rest.start == work_end(network, pieces, at),
    rest.end == work_start(network, pieces, at + 1)

  claim is_right_break(
    network,
    pieces[at].end.stop,
    pieces[at].end.time,
    rest,
    pieces[at + 1].start,
  )
}

proof fn shows_the_same_work(network: Network, roster: Roster, report: Report, minute: TramMinute) {
  require report.cards.size == roster.duties.size, report.uncovered.size == roster.uncovered.size
  require every at, card in report.cards {
    show_driving_of(network, card.steps, roster.duties[at].pieces)
  }

  require every at, work in report.uncovered {
    piece = roster.uncovered[at].piece
    network.tram_names.get(piece.tram) == work.tram
      and work.start.minutes == piece.start.time
      and work.end.minutes == piece.end.time
  }

  claim if network.tram_names.get(minute.tram) is some(name) {
    times_shown(report, name, minute.time) == roster.times_listed(minute)
  }

  if network.tram_names.get(minute.tram) is some(name) {
    prove every count in 0..=report.cards.size {
      report.cards[..count].sum(card => times_driven(card.steps, name, minute.time))
        == roster.duties[..count].sum(duty => times_covered(duty.pieces, minute))
    }
  }
}

proof fn runs_between_calls(network: Network, piece: Piece) {
  claim if piece.follows(network.legs) {
    network.depot.trams.get(piece.tram) is some(tram)
      and is_call_of(tram, network.stops, piece.start)
      and is_call_of(tram, network.stops, piece.end)
  }
}

// All that the limits and the pay depend on, so that a proof needn't look at the steps themselves.
spec data Tally {
  on_duty: Int,
  at_work: Int,
  driving: Int,
  has_meal: Bool,
  spell: promises.Spell,
  has_meals_in_time: Bool,
}

spec fn tally_of(terms: Terms, steps: [Step]) -> Tally {
  opaque

  Tally {
    on_duty: promises.time_on_duty(steps),
    at_work: promises.time_at_work(steps),
    driving: promises.time_driving(steps),
    has_meal: promises.has_meal(steps),
    spell: promises.since_meal(steps),
    has_meals_in_time: promises.has_meals_in_time(terms, steps),
  }
}

spec fn Driver.tally(self, network: Network) -> Tally { tally_of(network.terms, @steps) }

spec fn Tally.plus(self, terms: Terms, activity: Activity, minutes: Int) -> Tally {
  driving = if activity is :drive { minutes } else { 0 }
  spell = if activity is :meal {
    promises.Spell { driving: 0, on_duty: 0 }
  } else {
    promises.Spell { driving: @spell.driving + driving, on_duty: @spell.on_duty + minutes }
  }

  Tally {
    on_duty: @on_duty + minutes,
    at_work: @at_work + if activity is :meal | :wait { 0 } else { minutes },
    driving: @driving + driving,
    has_meal: @has_meal or activity is :meal,
    spell,
    has_meals_in_time: @has_meals_in_time and spell.is_within(terms),
  }
}

spec fn Tally.plus_break(self, terms: Terms, from: Int, rest: Break, until: Int) -> Tally {
  @plus(terms, :walk, rest.start - from)
    .plus(terms, if rest.is_meal { :meal } else { :wait }, rest.end - rest.start)
    .plus(terms, :walk, until - rest.end)
}

proof fn one_more_step(terms: Terms, steps: [Step], step: Step) {
  claim tally_of(terms, steps + [step])
    == tally_of(terms, steps).plus(terms, step.activity, promises.minutes_of(step))

  unfold tally_of(terms, steps)
  unfold tally_of(terms, steps + [step])
  prove every count in 0..=steps.size { (steps + [step])[..count] == steps[..count] }
  prove (steps + [step])[..steps.size + 1] == steps + [step]
}

// Says whether this is the tally when a duty's first `count` pieces have just been driven.
spec fn Tally.is_after(self, network: Network, pieces: [Piece], count: Int) -> Bool {
  require 0 <= count <= pieces.size and pieces.size > 0

  last = max(count - 1, 0)
  first = first_since_meal(network, pieces, last)
  signed_on = work_start(network, pieces, 0)
  now = if count == 0 { signed_on + network.terms.sign_on } else { pieces[last].end.time }
  @on_duty == now - signed_on
    and @at_work == minutes_worked(network, pieces, last) + now - work_start(network, pieces, last)
    and @driving == driving_minutes(pieces[..count])
    and @has_meal == has_meal_between(network, pieces, 0, last)
    and @spell.driving == driving_minutes(pieces[first..count])
    and @spell.on_duty == now - work_start(network, pieces, first)
    and @has_meals_in_time
}

spec fn Tally.is_of_duty(self, network: Network, pieces: [Piece]) -> Bool {
  require pieces.size > 0

  last = pieces.size - 1
  @on_duty == work_end(network, pieces, last) - work_start(network, pieces, 0)
    and @at_work == minutes_worked(network, pieces, pieces.size)
    and @driving == driving_minutes(pieces)
    and @has_meal == has_meal_between(network, pieces, 0, last)
    and @has_meals_in_time
}

// The first piece of the spell that `last` is in.
spec fn first_since_meal(network: Network, pieces: [Piece], last: Int) -> Int {
  require 0 <= last < pieces.size

  claim 0 <= result <= last and not has_meal_between(network, pieces, result, last)

  if last == 0 or has_meal_after(network, pieces, last - 1) { return last }
  first_since_meal(network, pieces, last - 1)
}

proof fn spell_is_short(network: Network, pieces: [Piece], last: Int) {
  require keeps_rules(network, pieces), 0 <= last < pieces.size

  spec first = first_since_meal(network, pieces, last)

  claim driving_minutes(pieces[first..last + 1]) <= network.terms.max_continuous_driving
  claim work_end(network, pieces, last) - work_start(network, pieces, first)
    <= network.terms.max_without_meal
}
