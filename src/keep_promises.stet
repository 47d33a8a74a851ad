// What a report promises about the cards that were given back, for claims. Like promises.stet, it
// uses only the cards and what the depot supplied.
import ./cards { Card, DropReason, DroppedDuty, Report, Step }
import ./depot { Depot, Tram }
import ./given { Drive, GivenCard, GivenStep }
import ./network { needs_driver }
import ./pieces { TramMinute }
import ./promises { drives_on, is_true_card, times_driven }

pub spec fn accounts_for_each_card(depot: Depot, given: [GivenCard], report: Report) -> Bool {
  dropped = report.dropped else return false
  is_kept_or_dropped(given, report.cards, dropped)
    and are_all_given(given, report.cards)
    and are_true_drops(depot, given, report.cards, dropped)
    and are_numbered_on(highest_number(given), report.cards)
    and every at in 1..dropped.size { dropped[at - 1].number < dropped[at].number }
}

// Each given card is one or the other, and never both.
pub spec fn is_kept_or_dropped(given: [GivenCard], cards: [Card], dropped: [DroppedDuty]) -> Bool {
  (every old_card in given {
    (any card in cards { comes_back_as(old_card, card) })
      or any duty in dropped { duty.number == old_card.number }
  })
    and every duty in dropped {
      every card in cards { card.number != duty.number }
    }
}

pub spec fn comes_back_as(given: GivenCard, card: Card) -> Bool {
  card.kept == true
    and card.number == given.number
    and drives_on(card.steps) == given.drives_in_order()
    and card.changed == has_changed(given, card.steps)
}

// It was given with more than drives, and its steps aren't just those, in that order.
pub spec fn has_changed(given: GivenCard, steps: [Step]) -> Bool {
  (any step in given.steps { step.activity is not :drive })
    and (given.steps.size != steps.size
      or any at, step in steps { not shows(given.steps[at], step) })
}

spec fn shows(given: GivenStep, step: Step) -> Bool {
  given.activity == step.activity
    and given.start == step.start
    and given.from == step.from
    and given.end == step.end
    and given.to == step.to
}

// A card from a report is marked exactly when its driver would see some other activity, time or
// stop.
pub proof fn a_printed_card_is_marked_if_it_differs(depot: Depot, printed: Card, card: Card) {
  require is_true_card(depot, printed)

  spec is_same = card.steps.size == printed.steps.size and every at, step in card.steps {
    Step { ..step, tram: none } == Step { ..printed.steps[at], tram: none }
  }

  claim if printed.as_given() returns given and comes_back_as(given, card) {
    card.changed == not is_same
  }
}

// No other card is called kept or changed.
pub spec fn are_all_given(given: [GivenCard], cards: [Card]) -> Bool {
  every card in cards {
    (card.kept == false and card.changed == false)
      or any old_card in given { comes_back_as(old_card, card) }
  }
}

pub spec fn highest_number(given: [GivenCard]) -> Int {
  given.map(card => card.number).max() else 0
}

// The cards are in order of number, and the new ones go on from `highest` with no gaps.
pub spec fn are_numbered_on(highest: Int, cards: [Card]) -> Bool {
  every at, card in cards {
    previous = if at == 0 { 0 } else { cards[at - 1].number }
    previous < card.number and (card.kept == true or card.number == max(previous, highest) + 1)
  }
}

pub spec fn are_true_drops(
  depot: Depot,
  given: [GivenCard],
  cards: [Card],
  dropped: [DroppedDuty],
) -> Bool {
  every duty in dropped {
    any old_card in given {
      old_card.number == duty.number
        and is_true_drop(depot, old_card.drives_in_order(), cards, duty)
    }
  }
}

// The reason applies, and no earlier one does.
pub spec fn is_true_drop(depot: Depot, drives: [Drive], cards: [Card], duty: DroppedDuty) -> Bool {
  if drives.size == 0 { return false }
  if duty.reason is :not_in_timetable {
    return duty.drive is some(drive) and is_first_misfit(depot, drives, drive)
  }

  (every drive in drives { fits_timetable(depot, drive) })
    and if duty.reason is :already_driven {
      first_broken_rule(depot, drives) is none
        and duty.other_duty is some(other)
        and other < duty.number
        and is_first_to_share(cards, drives, other)
    } else {
      first_broken_rule(depot, drives) == duty.reason
    }
}

pub spec fn is_first_misfit(depot: Depot, drives: [Drive], drive: Drive) -> Bool {
  (not fits_timetable(depot, drive) or has_rival_stop(depot, drive)) and any at in 0..drives.size {
    drives[at] == drive and every earlier in 0..at { fits_timetable(depot, drives[earlier]) }
  }
}

pub spec fn is_first_to_share(cards: [Card], drives: [Drive], number: Int) -> Bool {
  (any card in cards {
    card.number == number and card.kept == true and shares_a_minute(card, drives)
  }) and every card in cards { card.number >= number or not shares_a_minute(card, drives) }
}

pub spec fn shares_a_minute(card: Card, drives: [Drive]) -> Bool {
  any drive in drives {
    any time in drive.start.minutes..drive.end.minutes {
      times_driven(card.steps, drive.tram, time) > 0
    }
  }
}

// The drive's tram needs a driver all the way, and calls at a relief stop at each end, as it says.
pub spec fn fits_timetable(depot: Depot, drive: Drive) -> Bool {
  depot.is_relief(drive.from) and depot.is_relief(drive.to) and any number, tram in depot.trams {
    tram.name == drive.tram
      and tram.calls_at(drive.start.minutes, drive.from)
      and tram.calls_at(drive.end.minutes, drive.to)
      and every time in drive.start.minutes..drive.end.minutes {
        needs_driver(depot, TramMinute { tram: number, time })
      }
  }
}

// Drivers change at only one relief stop in a minute. The claims don't say which of several.
pub spec fn has_rival_stop(depot: Depot, drive: Drive) -> Bool {
  any tram in depot.trams {
    tram.name == drive.tram
      and (calls_elsewhere(depot, tram, drive.start.minutes, drive.from)
        or calls_elsewhere(depot, tram, drive.end.minutes, drive.to))
  }
}

pub spec fn calls_elsewhere(depot: Depot, tram: Tram, time: Int, stop: Str) -> Bool {
  any working in tram.workings {
    any call in working {
      call.time.minutes == time and depot.is_relief(call.stop) and call.stop != stop
    }
  }
}

// The first reason why one driver can't work these drives, which are in order of starting.
pub spec fn first_broken_rule(depot: Depot, drives: [Drive]) -> DropReason? {
  require drives.size > 0

  (terms, count) = (depot.terms, drives.size)
  if any at in 1..count { rest_before(depot, drives, at) < 0 } { return :no_time_to_walk }
  if any at in 0..count { drives_too_long(depot, drives, at) } { return :too_much_driving }
  if any at in 0..count { eats_too_late(depot, drives, at) } { return :late_meal }
  span = free_after(depot, drives, count - 1) - at_work_since(depot, drives, 0)
  if span > terms.max_span { :over_span } else { none }
}

pub spec fn drives_too_long(depot: Depot, drives: [Drive], at: Int) -> Bool {
  require 0 <= at < drives.size

  driving_since_meal(depot, drives, at) > depot.terms.max_continuous_driving
}

pub spec fn eats_too_late(depot: Depot, drives: [Drive], at: Int) -> Bool {
  require 0 <= at < drives.size

  free_after(depot, drives, at) - at_work_since(depot, drives, at) > depot.terms.max_without_meal
}

// When the driver has walked from a drive to the break after it, or has walked back and signed off.
pub spec fn free_after(depot: Depot, drives: [Drive], at: Int) -> Int {
  require 0 <= at < drives.size

  drive = drives[at]
  drive.end.minutes
    + if at + 1 < drives.size {
      depot.walking_time(drive.to, stop_before(depot, drives, at + 1))
    } else {
      depot.walking_time(drive.to, depot.name) + depot.terms.sign_off
    }
}

pub spec fn has_meal_before(depot: Depot, drives: [Drive], at: Int) -> Bool {
  require 0 < at < drives.size

  (drive, next) = (drives[at - 1], drives[at])
  depot.fits_meal(drive.to, next.from, next.start.minutes - drive.end.minutes)
}

// Where the break before a drive is spent.
pub spec fn stop_before(depot: Depot, drives: [Drive], at: Int) -> Str {
  require 0 < at < drives.size

  if depot.mess_room is some(room) and has_meal_before(depot, drives, at) { return room }
  drives[at].from
}

// When the break before a drive ends, which leaves just enough time to walk to it.
pub spec fn free_until(depot: Depot, drives: [Drive], at: Int) -> Int {
  require 0 < at < drives.size

  drives[at].start.minutes - depot.walking_time(stop_before(depot, drives, at), drives[at].from)
}

pub spec fn rest_before(depot: Depot, drives: [Drive], at: Int) -> Int {
  require 0 < at < drives.size

  free_until(depot, drives, at) - free_after(depot, drives, at - 1)
}

// The end of the last meal before a drive, or else the start of signing on.
pub spec fn at_work_since(depot: Depot, drives: [Drive], at: Int) -> Int {
  require 0 <= at < drives.size

  start = drives[at].start.minutes
  if at == 0 {
    return start - depot.walking_time(depot.name, drives[0].from) - depot.terms.sign_on
  }

  if has_meal_before(depot, drives, at) { return free_until(depot, drives, at) }
  at_work_since(depot, drives, at - 1)
}

// This includes the drive at `at`.
pub spec fn driving_since_meal(depot: Depot, drives: [Drive], at: Int) -> Int {
  require 0 <= at < drives.size

  minutes = drives[at].end.minutes - drives[at].start.minutes
  if at == 0 or has_meal_before(depot, drives, at) { return minutes }
  driving_since_meal(depot, drives, at - 1) + minutes
}
