// A roster as the depot reads it, with a card for each duty.
import json { Json }
import ./clock { Time }
import ./legal { is_meal, keeps_rules, sign_on_time }
import ./network { Network, is_call_of }
import ./pieces { Piece, all_follow }
import ./promises { is_duty_so_far, is_true_card, is_whole_duty }
import ./roster { Duty, Reason, Roster, Uncovered }
import ./stops { Stop, depot_stop }

pub data Report { cards: List<Card>, uncovered: List<UncoveredWork> }

// A card's steps fill the time from signing on to signing off.
pub data Card { number: Int, paid_minutes: Int, driving_minutes: Int, steps: List<Step> }

// Only driving has a tram.
pub data Step { activity: Activity, tram: Text?, start: Time, from: Text, end: Time, to: Text }

pub table Activity | label: Str {
  sign_on          | "sign on"
  walk             | "walk"
  drive            | "drive"
  meal             | "meal"
  wait             | "wait"
  sign_off         | "sign off"
}

pub data UncoveredWork { tram: Text, start: Time, from: Text, end: Time, to: Text, reason: Reason }

pub Report is Json

// The roster has to be one that was planned for this network.
pub fn Report.new(network: Network, roster: Roster) -> Report {
  claim if roster.is_sound(network) {
    every card in result.cards { is_true_card(network.depot, card) }
  }

  cards = List.filled_by(roster.duties.size, at => card_of(network, roster.duties[at], at + 1))
  Report { cards, uncovered: roster.uncovered.map(work => uncovered_work(network, work)) }
}

pub fn Report.paid_minutes(self) -> Int { @cards.sum(card => card.paid_minutes) }
pub fn Report.driving_minutes(self) -> Int { @cards.sum(card => card.driving_minutes) }

pub fn Report.uncovered_minutes(self) -> Int {
  @uncovered.sum(work => work.end.minutes - work.start.minutes)
}

fn card_of(network: Network, duty: Duty, number: Int) -> Card {
  claim if duty.is_sound(network) { is_true_card(network.depot, result) }

  Card {
    number,
    paid_minutes: duty.paid_minutes,
    driving_minutes: duty.pieces.sum(piece => piece.minutes()),
    steps: steps_of(network, duty.pieces),
  }
}

fn steps_of(network: Network, pieces: [Piece]) -> List<Step> {
  spec is_duty = keeps_rules(network, pieces) and all_follow(pieces, network.legs)

  claim if is_duty { is_whole_duty(network.depot, result) }

  var driver = Driver { time: sign_on_time(network, pieces[0]), stop: depot_stop }
  driver.stay(network, :sign_on, network.terms.sign_on)
  for at in 0..pieces.size {
    invariant if is_duty { driver.has_worked(network, pieces, at) }

    driver.work(network, pieces, at)
  }

  driver.walk_to(network, depot_stop)
  driver.stay(network, :sign_off, network.terms.sign_off)
  driver.steps
}

// Follows a driver through a duty, so that each step begins when and where the last one ended.
type Driver { time: Int, stop: Stop, steps: List<Step> = [] }

// Says whether the steps are true, and end when and where the driver is now.
spec fn Driver.is_on_duty(self, network: Network) -> Bool {
  last = @steps.last() else return false
  is_duty_so_far(network.depot, @steps)
    and network.stops.is_relief(@stop)
    and last.end.minutes == @time
    and last.to == network.stops.names[@stop]
}

spec fn Driver.is_free(self) -> Bool {
  @steps.last() is some(last) and last.activity is :sign_on | :walk | :drive
}

// Says whether the driver has just signed on and driven a duty's first `count` pieces.
spec fn Driver.has_worked(self, network: Network, pieces: [Piece], count: Int) -> Bool {
  require 0 <= count <= pieces.size and pieces.size > 0

  @is_on_duty(network)
    and @is_free()
    and if count == 0 {
      @stop == depot_stop and @time == legal.spell_start(network, pieces, 0) + network.terms.sign_on
    } else {
      @stop == pieces[count - 1].end.stop and @time == pieces[count - 1].end.time
    }
}

// A driver walks to the next tram first, and spends what's left of the gap there.
fn Driver.work(edit self, network: Network, pieces: [Piece], at: Size) {
  require at < pieces.size

  spec is_duty = keeps_rules(network, pieces) and all_follow(pieces, network.legs)

  claim if is_duty and (old self).has_worked(network, pieces, at) {
    @has_worked(network, pieces, at + 1)
  }

  piece = pieces[at]
  @walk_to(network, piece.start.stop)
  if @time < piece.start.time {
    activity: Activity = if is_meal(network, pieces[at - 1], piece) { :meal } else { :wait }
    @stay(network, activity, piece.start.time - @time)
  }

  proof runs_between_calls(network, piece)
  @go(network, :drive, piece.minutes(), piece.end.stop, network.tram_names[piece.tram])
}

proof fn runs_between_calls(network: Network, piece: Piece) {
  claim if piece.follows(network.legs) {
    network.depot.trams.get(piece.tram) is some(tram)
      and is_call_of(tram, network.stops, piece.start)
      and is_call_of(tram, network.stops, piece.end)
  }
}

fn Driver.stay(edit self, network: Network, activity: Activity, minutes: Int) {
  @go(network, activity, minutes, @stop)
}

fn Driver.walk_to(edit self, network: Network, stop: Stop) {
  claim if (old self).is_on_duty(network)
      and (old self).is_free()
      and network.stops.is_relief(stop) {
    @is_on_duty(network)
      and @is_free()
      and @stop == stop
      and @time == old @time + network.stops.walking_time(old @stop, stop)
  }

  if stop != @stop { @go(network, :walk, network.stops.walk(@stop, stop), stop) }
}

fn Driver.go(
  edit self,
  network: Network,
  activity: Activity,
  minutes: Int,
  to: Stop,
  tram: Str? = none,
) {
  @steps.push(Step {
    activity,
    tram,
    start: Time { minutes: @time },
    from: network.stops.name(@stop),
    end: Time { minutes: @time + minutes },
    to: network.stops.name(to),
  })

  @time += minutes
  @stop = to
}

fn uncovered_work(network: Network, work: Uncovered) -> UncoveredWork {
  Piece { tram, start, end } = work.piece
  UncoveredWork {
    tram: network.tram_names[tram],
    start: Time { minutes: start.time },
    from: network.stops.name(start.stop),
    end: Time { minutes: end.time },
    to: network.stops.name(end.stop),
    reason: work.reason,
  }
}
