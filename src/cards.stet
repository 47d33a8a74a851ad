// A roster as the depot reads it, with a card for each duty.
import json { Json }
import ./clock { Time }
import ./depot { Terms }
import ./given { Drive, GivenCard, GivenStep }
import ./judging { as_drive, drives_of }
import ./legal {
  Break, break_between, break_stop, has_meal_after, has_meal_between, keeps_rules, sign_on_time,
  work_end, work_start,
}
import ./network { Network, is_call_of }
import ./pay { minutes_worked }
import ./pieces { Piece, Point, TramMinute, all_follow, driving_minutes, times_covered }
import ./promises {
  drives_on, has_true_entries, is_duty_so_far, is_planned_afresh, is_true_card, is_whole_duty,
  misses_no_meal, times_driven, times_shown,
}
import ./roster { Duty, Reason, Roster, Uncovered }
import ./stops { Stop, depot_stop }

part proofs/cards

// `dropped`, and each card's `kept` and `changed`, are none if the day was planned afresh. They're
// then not in the JSON.
pub data Report {
  cards: List<Card>,
  dropped: List<DroppedDuty>? = none,
  uncovered: List<UncoveredWork>,
}

// A card's steps fill the time from signing on to signing off.
pub data Card {
  number: Int,
  kept: Bool? = none,
  // Whether it's kept, but with other steps than were given, so that it has to be reissued.
  changed: Bool? = none,
  paid_minutes: Int,
  driving_minutes: Int,
  steps: List<Step>,
}

// Only driving has a tram.
pub data Step { activity: Activity, tram: Text?, start: Time, from: Text, end: Time, to: Text }

pub table Activity | label: Str {
  sign_on          | "sign on"
  walk             | "walk"
  drive            | "drive"
  meal             | "meal"
  wait             | "wait"
  sign_off         | "sign off"
}

pub data UncoveredWork { tram: Text, start: Time, from: Text, end: Time, to: Text, reason: Reason }

// A card that was given back, but couldn't be kept.
pub data DroppedDuty {
  number: Int,
  reason: DropReason,
  // For `not_in_timetable`, the first drive at fault.
  drive: Drive? = none,
  // For `already_driven`, the lowest-numbered kept duty that shares a minute with it.
  other_duty: Int? = none,
}

// A card is dropped for the first of these that applies anywhere in it.
pub type DropReason =
  | not_in_timetable
  | no_time_to_walk
  | too_much_driving
  | late_meal
  | over_span
  | already_driven

pub Report is Json

pub DroppedDuty is Json {
  skip drive
  skip other_duty
}

pub fn report_of(network: Network, roster: Roster) -> Report {
  // A roster that was planned for some other day would give cards that break this one's limits.
  proved require roster.is_sound(network)

  claim has_true_entries(network.depot, result) and is_planned_afresh(result)
  claim every minute: TramMinute {
    if network.tram_names.get(minute.tram) is some(name) {
      times_shown(result, name, minute.time) == roster.times_listed(minute)
    }
  } by {
    shows_the_same_work(network, roster, result, minute)
  }

  cards = List.filled_by(roster.duties.size, at => card_of(network, roster.duties[at], at + 1))
  Report { cards, uncovered: roster.uncovered.map(work => uncovered_work(network, work)) }
}

pub fn Report.paid_minutes(self) -> Int { @cards.sum(card => card.paid_minutes) }
pub fn Report.driving_minutes(self) -> Int { @cards.sum(card => card.driving_minutes) }

pub fn Report.uncovered_minutes(self) -> Int {
  @uncovered.sum(work => work.end.minutes - work.start.minutes)
}

// Makes the card that a depot would give back, if it changed nothing on this one.
pub fn Card.as_given(self) -> GivenCard {
  GivenCard {
    number: @number,
    drives: @steps.filter_map(step => step.drive()),
    steps: @steps.map(step => step.as_given()),
  }
}

pub fn Step.as_given(self) -> GivenStep {
  GivenStep { activity: @activity, start: @start, from: @from, end: @end, to: @to }
}

pub fn Step.drive(self) -> Drive? {
  Drive { tram: try @tram, start: @start, from: @from, end: @end, to: @to }
}

pub fn card_of(network: Network, duty: Duty, number: Int) -> Card {
  claim result.number == number and result.kept is none and result.changed is none
  claim if duty.is_sound(network) {
    is_true_card(network.depot, result) and show_driving_of(network, result.steps, duty.pieces)
  }

  Card {
    number,
    paid_minutes: duty.paid_minutes,
    driving_minutes: duty.pieces.sum(piece => piece.minutes()),
    steps: steps_of(network, duty.pieces),
  }
}

fn steps_of(network: Network, pieces: [Piece]) -> List<Step> {
  claim if is_duty(network, pieces) { show_whole_duty(network, result, pieces) }

  var driver = Driver.sign_on(network, pieces)
  for at in 0..pieces.size {
    invariant if is_duty(network, pieces) { driver.shows(network, pieces, at) }

    driver.work(network, pieces, at)
  }

  driver.sign_off(network, proof_only(pieces))
  driver.steps
}

// Follows a driver through a duty, so that each step begins when and where the last one ended.
type Driver { time: Int, stop: Stop, steps: List<Step> = [] }

fn Driver.sign_on(network: Network, pieces: [Piece]) -> Driver {
  claim if is_duty(network, pieces) { result.shows(network, pieces, 0) }

  var driver = Driver { time: sign_on_time(network, pieces[0]), stop: depot_stop }
  driver.stay(network, :sign_on, network.terms.sign_on)
  driver
}

fn Driver.sign_off(edit self, network: Network, pieces: ProofOnly<[Piece]>) {
  spec is_ready = is_duty(network, pieces) and (old self).shows(network, pieces, pieces.size)

  claim if is_ready { is_whole_duty(network.depot, @steps) }
  claim if is_ready { @tally(network).is_of_duty(network, pieces) }
  claim if is_ready {
    show_driving_of(network, @steps, pieces) and misses_no_meal(network.depot, @steps)
  }

  @walk_to(network, depot_stop)

  // The last spell runs on to the end of signing off.
  proof if is_ready { spell_is_short(network, pieces, pieces.size - 1) }
  @stay(network, :sign_off, network.terms.sign_off)
}

fn Driver.work(edit self, network: Network, pieces: [Piece], at: Size) {
  require at < pieces.size

  spec is_ready = is_duty(network, pieces) and (old self).has_worked(network, pieces, at)

  claim if is_ready { @has_worked(network, pieces, at + 1) }
  claim if is_ready and (old self).tally(network).is_after(network, pieces, at) {
    @tally(network).is_after(network, pieces, at + 1)
  }

  claim if is_ready and show_driving_of(network, old @steps, pieces[..at]) {
    show_driving_of(network, @steps, pieces[..at + 1])
  }

  claim if is_ready and misses_no_meal(network.depot, old @steps) {
    misses_no_meal(network.depot, @steps)
  }

  piece = pieces[at]
  @reach_tram(network, pieces, at)

  spec before = self
  proof runs_between_calls(network, piece)
  @go(network, :drive, piece.minutes(), piece.end.stop, network.tram_names[piece.tram])
  proof if is_ready {
    one_more_piece(network, before.steps, @steps[before.steps.size], pieces, at)
    one_more_drive(network, before, @steps[before.steps.size])
  }
}

// A driver comes to the first tram straight from signing on, and to any other by way of a break.
fn Driver.reach_tram(edit self, network: Network, pieces: [Piece], at: Size) {
  require at < pieces.size

  spec is_ready = is_duty(network, pieces) and (old self).has_worked(network, pieces, at)

  claim if is_ready { @is_here(network) and @can(network, :drive) }
  claim if is_ready {
    @stop == pieces[at].start.stop and @time == pieces[at].start.time
  }

  claim if is_ready { @has_eaten_if_able(network) }
  claim if is_ready and (old self).tally(network).is_after(network, pieces, at) {
    @tally(network)
      .plus(network.terms, :drive, pieces[at].minutes())
      .is_after(network, pieces, at + 1)
  }

  claim keep_same_drives(network, old @steps, @steps)

  proof if is_duty(network, pieces) { spell_is_short(network, pieces, at) }
  if at > 0 {
    rest = break_between(network, pieces[at - 1], pieces[at])
    proof if is_ready { break_keeps_rules(network, pieces, at - 1, rest) }
    proof if is_duty(network, pieces) { spell_is_short(network, pieces, at - 1) }
    @take_break(network, rest, pieces[at].start)
  } else {
    @walk_to(network, pieces[at].start.stop)
  }
}

fn Driver.take_break(edit self, network: Network, rest: Break, takeover: Point) {
  spec is_ready = (old self).may_take(network, rest, takeover)

  claim if is_ready { @is_here(network) and @can(network, :drive) }
  claim if is_ready { @stop == takeover.stop and @time == takeover.time }
  claim if is_ready { @has_eaten_if_able(network) }
  claim if is_ready {
    @tally(network)
      == (old self).tally(network).plus_break(network.terms, old @time, rest, takeover.time)
  }

  claim keep_same_drives(network, old @steps, @steps)

  @walk_to(network, rest.stop)
  if @time < rest.end {
    @stay(network, if rest.is_meal { :meal } else { :wait }, rest.end - @time)
  }

  @walk_to(network, takeover.stop)
}

fn Driver.stay(edit self, network: Network, activity: Activity, minutes: Int) {
  claim adds_step(old @steps, @steps, activity)
    and @stop == old @stop
    and @time == old @time + minutes
  claim if (old self).is_here(network)
      and (old self).can(network, activity)
      and promises.is_true_step(network.depot, @steps[@steps.size - 1]) {
    @is_here(network)
  }

  @go(network, activity, minutes, @stop)
}

fn Driver.walk_to(edit self, network: Network, stop: Stop) {
  spec is_ready = (old self).is_here(network) and network.stops.is_relief(stop)

  claim if is_ready and (stop == old @stop or (old self).can(network, :walk)) { @is_here(network) }
  claim if stop == old @stop { @steps == old @steps } else { adds_step(old @steps, @steps, :walk) }
  claim if is_ready {
    minutes = network.stops.walking_time(old @stop, stop)
    @stop == stop
      and @time == old @time + minutes
      and @tally(network) == (old self).tally(network).plus(network.terms, :walk, minutes)
  }

  claim keep_same_drives(network, old @steps, @steps)

  if stop != @stop { @go(network, :walk, network.stops.walk(@stop, stop), stop) }
}

fn Driver.go(
  edit self,
  network: Network,
  activity: Activity,
  minutes: Int,
  to: Stop,
  tram: Str? = none,
) {
  claim @tally(network) == (old self).tally(network).plus(network.terms, activity, minutes)
  claim if tram is none and activity is not :drive { keep_same_drives(network, old @steps, @steps) }

  step = Step {
    activity,
    tram,
    start: Time { minutes: @time },
    from: network.stops.name(@stop),
    end: Time { minutes: @time + minutes },
    to: network.stops.name(to),
  }

  proof one_more_step(network.terms, @steps, step)
  @steps.push(step)
  @time += minutes
  @stop = to
}

fn uncovered_work(network: Network, work: Uncovered) -> UncoveredWork {
  claim if work.is_justified(network) {
    promises.is_one_leg(network.depot, result)
      and promises.is_beyond_one_driver(network.depot, result)
  }

  Piece { tram, start, end } = work.piece
  UncoveredWork {
    tram: network.tram_names[tram],
    start: Time { minutes: start.time },
    from: network.stops.name(start.stop),
    end: Time { minutes: end.time },
    to: network.stops.name(end.stop),
    reason: work.reason,
  }
}
