// Cuts a depot's tram workings into driver duties. This is all that other projects can import.
pub module

import json
import ./src/cards
import ./src/clock
import ./src/depot as input
import ./src/given
import ./src/given_checks
import ./src/given_json
import ./src/keep_promises { accounts_for_each_card }
import ./src/keeping
import ./src/network
import ./src/printing
import ./src/promises {
  has_every_meal_in_mess_room, has_true_entries, is_planned_afresh, lists_each_minute_once,
}
import ./src/roster
import ./src/stops
import ./src/swapping

// What the depot supplies.
pub type Depot = input.Depot
pub type Walk = input.Walk
pub type Terms = input.Terms
pub type Tram = input.Tram
pub type Working = input.Working
pub type Call = input.Call
pub type Limit = input.Limit
pub type Minutes = clock.Minutes
pub type Time = clock.Time
pub type Effort = swapping.Effort

// What it may give back. `Card.as_given` and `read_cards` make these from an earlier report.
pub type GivenCard = given.GivenCard
pub type GivenStep = given.GivenStep
pub type Drive = given.Drive

// What it gets back.
pub type Report = cards.Report
pub type Card = cards.Card
pub type Step = cards.Step
pub type Activity = cards.Activity
pub type UncoveredWork = cards.UncoveredWork
pub type Reason = roster.Reason
pub type DroppedDuty = cards.DroppedDuty
pub type DropReason = cards.DropReason

// Why its day, or the cards that it gives back, may be refused.
pub type WalkProblem = stops.WalkProblem
pub type TramProblem = network.TramProblem
pub type GivenProblem = given_checks.GivenProblem

pub const default_rounds = swapping.default_rounds

// Shares a day's work among drivers, and returns their cards and any work that's left uncovered.
pub fn plan(depot: Depot, effort: Effort = Effort {}) -> Report fails WalkProblem | TramProblem {
  claim succeeds == depot.is_sound()
  claim if succeeds {
    lists_each_minute_once(depot, result)
      and has_true_entries(depot, result)
      and has_every_meal_in_mess_room(depot, result)
      and is_planned_afresh(result)
  }

  checked = network.Network(depot)
  cards.report_of(checked, roster.plan(checked, effort))
}

// Keeps the given cards that still work, says why any others don't, and plans the rest of the day.
pub fn plan_around(depot: Depot, keep: [GivenCard], effort: Effort = Effort {}) -> Report
    fails WalkProblem | TramProblem | GivenProblem {
  spec is_sound = depot.is_sound() and given_checks.are_sound(keep)

  claim is_sound or fails

  // Higher numbers than these might leave none for the new duties.
  claim if is_sound and every card in keep { card.number <= 1 << 62 } { succeeds }
  claim if succeeds {
    lists_each_minute_once(depot, result)
      and has_true_entries(depot, result)
      and has_every_meal_in_mess_room(depot, result)
      and accounts_for_each_card(depot, keep, result)
  }

  keeping.plan_around(network.Network(depot), keep, effort)
}

// Reads the cards in a report's JSON, or in the same form written by hand.
pub fn read_cards(source: [u8]) -> List<GivenCard> fails json.Error {
  given_json.read_cards(source)
}

// Writes a report as the command prints it.
pub fn report_text(report: Report) -> Text { printing.report_text(report) }
