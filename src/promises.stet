// What a report promises, for claims. It's stated of the cards and of what the depot supplied, and
// uses none of the planner's rules or tables, so that a slip in those can't hide here too.
import ./cards { Activity, Card, Report, Step, UncoveredWork }
import ./depot { Depot, Terms }
import ./given { Drive }
import ./network { needs_driver }
import ./pieces { TramMinute }

pub spec fn lists_each_minute_once(depot: Depot, report: Report) -> Bool {
  every number, tram in depot.trams {
    every time: Int {
      times_shown(report, tram.name, time)
        == Int(needs_driver(depot, TramMinute { tram: number, time }))
    }
  }
}

pub spec fn times_shown(report: Report, tram: Str, time: Int) -> Int {
  report.cards.sum(card => times_driven(card.steps, tram, time)) + report.uncovered.count(
    work => work.tram == tram and work.start.minutes <= time < work.end.minutes
  )
}

pub spec fn times_driven(steps: [Step], tram: Str, time: Int) -> Int {
  steps.count(step => step.tram == tram and step.start.minutes <= time < step.end.minutes)
}

// The cards are numbered from 1, and nothing is marked as kept, changed or dropped.
pub spec fn is_planned_afresh(report: Report) -> Bool {
  report.dropped is none and every at, card in report.cards {
    card.number == at + 1 and card.kept is none and card.changed is none
  }
}

// If there's a mess room, nobody is sent to eat anywhere else.
pub spec fn has_every_meal_in_mess_room(depot: Depot, report: Report) -> Bool {
  room = depot.mess_room else return true
  every card in report.cards {
    every step in card.steps {
      step.activity is not :meal or (step.from == room and step.to == room)
    }
  }
}

pub spec fn has_true_entries(depot: Depot, report: Report) -> Bool {
  (every card in report.cards { is_true_card(depot, card) }) and every work in report.uncovered {
    is_one_leg(depot, work) and is_beyond_one_driver(depot, work)
  }
}

// The work runs from one of its tram's calls to another, and passes no relief stop. An end that
// isn't a relief stop is the start or the end of a run, in a minute when the tram calls at none.
pub spec fn is_one_leg(depot: Depot, work: UncoveredWork) -> Bool {
  (start, end) = (work.start.minutes, work.end.minutes)
  0 <= start < end and any number, tram in depot.trams {
    tram.name == work.tram
      and tram.calls_at(start, work.from)
      and tram.calls_at(end, work.to)
      and (depot.is_relief(work.from)
        or not needs_driver(depot, TramMinute { tram: number, time: start - 1 }))
      and (depot.is_relief(work.to)
        or not needs_driver(depot, TramMinute { tram: number, time: end }))
      and depot.is_relief(work.from) == depot.has_relief_call(tram.workings, start)
      and depot.is_relief(work.to) == depot.has_relief_call(tram.workings, end)
      and every time in start + 1..end { not depot.has_relief_call(tram.workings, time) }
  }
}

// Nobody could sign on, work just this and sign off, for the reason that's given.
pub spec fn is_beyond_one_driver(depot: Depot, work: UncoveredWork) -> Bool {
  terms = depot.terms
  driving = work.end.minutes - work.start.minutes
  walking = depot.walking_time(depot.name, work.from) + depot.walking_time(work.to, depot.name)
  has_relief_ends = depot.is_relief(work.from) and depot.is_relief(work.to)
  longest = min(terms.max_without_meal, terms.max_span)
  match work.reason {
    :no_relief_stop => not has_relief_ends
    :too_long => driving > min(terms.max_continuous_driving, longest)
    :no_duty_found => not has_relief_ends
      or driving > terms.max_continuous_driving
      or terms.sign_on + walking + driving + terms.sign_off > longest
  }
}

pub spec fn is_true_card(depot: Depot, card: Card) -> Bool {
  is_whole_duty(depot, card.steps)
    and misses_no_meal(depot, card.steps)
    and has_meals_in_time(depot.terms, card.steps)
    and time_on_duty(card.steps) <= depot.terms.max_span
    and card.paid_minutes == pay_for(depot.terms, card.steps)
    and card.paid_minutes >= time_at_work(card.steps)
    and card.driving_minutes == time_driving(card.steps)
}

// The steps take a driver from signing on to signing off, with no jump in time or place.
pub spec fn is_whole_duty(depot: Depot, steps: [Step]) -> Bool {
  is_duty_so_far(depot, steps) and steps[steps.size - 1].activity is :sign_off
}

pub spec fn is_duty_so_far(depot: Depot, steps: [Step]) -> Bool {
  steps.size > 0
    and steps[0].activity is :sign_on
    and (every step in steps { is_true_step(depot, step) })
    and (every at in 1..steps.size { may_follow(depot, steps[at - 1], steps[at]) })
    and every at in 2..steps.size {
      // The walk from a meal ends just as the driver takes a tram.
      steps[at - 2].activity is not :meal
        or steps[at - 1].activity is :drive
        or steps[at].activity is :drive
    }
}

pub spec fn may_follow(depot: Depot, step: Step, next: Step) -> Bool {
  step.end == next.start
    and step.to == next.from
    and may_come_after(depot, step.activity, next.activity)
}

// A break lasts until the next tram, or the walk to it from the mess room, so a meal can't be shown
// as two waits. Nobody makes a detour by two walks in a row.
pub spec fn may_come_after(depot: Depot, activity: Activity, next: Activity) -> Bool {
  match activity {
    :sign_on | :drive => next is not :sign_on
    :walk => next is not :sign_on | :walk
    :meal => next is :drive or (next is :walk and depot.mess_room is not none)
    :wait => next is :drive
    :sign_off => false
  }
}

// A driver only goes from one tram to the next without a meal if there's no time for one.
pub spec fn misses_no_meal(depot: Depot, steps: [Step]) -> Bool {
  opaque

  every later, next in steps {
    every earlier in 0..later {
      drive = steps[earlier]
      drive.activity is not :drive
        or next.activity is not :drive
        or (any at in earlier + 1..later { steps[at].activity is :drive | :meal })
        or not depot.fits_meal(drive.to, next.from, next.start.minutes - drive.end.minutes)
    }
  }
}

pub spec fn is_true_step(depot: Depot, step: Step) -> Bool {
  terms = depot.terms
  stays = step.from == step.to
  is_meal = minutes_of(step) >= terms.min_meal and depot.allows_meal_at(step.from)
  depot.is_relief(step.from)
    and depot.is_relief(step.to)
    and (step.tram is not none) == (step.activity is :drive)
    and match step.activity {
      :sign_on => stays and step.from == depot.name and minutes_of(step) == terms.sign_on
      :sign_off => stays and step.from == depot.name and minutes_of(step) == terms.sign_off
      :walk => not stays and minutes_of(step) == depot.walking_time(step.from, step.to)
      :meal => stays and is_meal
      :wait => stays and minutes_of(step) > 0 and not is_meal
      :drive => minutes_of(step) > 0 and meets_its_tram(depot, step)
    }
}

// The tram that a step names is where the step says, when the driver takes it and leaves it.
pub spec fn meets_its_tram(depot: Depot, step: Step) -> Bool {
  any tram in depot.trams {
    step.tram == tram.name
      and tram.calls_at(step.start.minutes, step.from)
      and tram.calls_at(step.end.minutes, step.to)
  }
}

pub spec fn minutes_of(step: Step) -> Int { step.end.minutes - step.start.minutes }

// Both limits hold at the end of every step.
pub spec fn has_meals_in_time(terms: Terms, steps: [Step]) -> Bool {
  every count in 0..=steps.size { since_meal(steps[..count]).is_within(terms) }
}

// A driver's work since signing on or the last meal, in minutes.
pub spec data Spell { driving: Int, on_duty: Int }

pub spec fn Spell.is_within(self, terms: Terms) -> Bool {
  @driving <= terms.max_continuous_driving and @on_duty <= terms.max_without_meal
}

// Adds up the steps after the last meal, or all of them if there's none.
pub spec fn since_meal(steps: [Step]) -> Spell {
  last = steps.last() else return Spell { driving: 0, on_duty: 0 }
  if last.activity is :meal { return Spell { driving: 0, on_duty: 0 } }
  before = since_meal(steps[..steps.size - 1])
  Spell { driving: before.driving + driving_in(last), on_duty: before.on_duty + minutes_of(last) }
}

pub spec fn driving_in(step: Step) -> Int {
  if step.activity is :drive { minutes_of(step) } else { 0 }
}

pub spec fn time_driving(steps: [Step]) -> Int { steps.sum(step => driving_in(step)) }

// The driving, walking and signing on or off.
pub spec fn time_at_work(steps: [Step]) -> Int {
  steps.sum(step => if step.activity is :meal | :wait { 0 } else { minutes_of(step) })
}

// Since the steps leave no gaps, this is the span from signing on to signing off.
pub spec fn time_on_duty(steps: [Step]) -> Int { steps.sum(step => minutes_of(step)) }

pub spec fn has_meal(steps: [Step]) -> Bool {
  any step in steps { step.activity is :meal }
}

pub spec fn pay_for(terms: Terms, steps: [Step]) -> Int {
  max(time_on_duty(steps) - if has_meal(steps) { terms.min_meal } else { 0 }, terms.min_paid)
}

pub spec fn drives_on(steps: [Step]) -> [Drive] { steps.filter_map(step => step.drive()) }
