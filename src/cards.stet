// A roster as the depot reads it, with a card for each duty.
import json { Json }
import ./clock { Time }
import ./legal { is_meal, sign_on_time }
import ./network { Network }
import ./pieces { Piece }
import ./roster { Reason, Roster, Uncovered }
import ./stops { Stop, depot_stop }

pub data Report { cards: List<Card>, uncovered: List<UncoveredWork> }

// A card's steps fill the time from signing on to signing off.
pub data Card { number: Int, paid_minutes: Int, driving_minutes: Int, steps: List<Step> }

// Only driving has a tram.
pub data Step { activity: Activity, tram: Text?, start: Time, from: Text, end: Time, to: Text }

pub table Activity | label: Str {
  sign_on          | "sign on"
  walk             | "walk"
  drive            | "drive"
  meal             | "meal"
  wait             | "wait"
  sign_off         | "sign off"
}

pub data UncoveredWork { tram: Text, start: Time, from: Text, end: Time, to: Text, reason: Reason }

pub Report is Json

// The roster has to be one that was planned for this network.
pub fn Report.new(network: Network, roster: Roster) -> Report {
  cards = List.filled_by(roster.duties.size, at => {
    duty = roster.duties[at]
    Card {
      number: at + 1,
      paid_minutes: duty.paid_minutes,
      driving_minutes: duty.pieces.sum(piece => piece.minutes()),
      steps: steps_of(network, duty.pieces),
    }
  })

  Report { cards, uncovered: roster.uncovered.map(work => uncovered_work(network, work)) }
}

pub fn Report.paid_minutes(self) -> Int { @cards.sum(card => card.paid_minutes) }
pub fn Report.driving_minutes(self) -> Int { @cards.sum(card => card.driving_minutes) }

pub fn Report.uncovered_minutes(self) -> Int {
  @uncovered.sum(work => work.end.minutes - work.start.minutes)
}

// A driver walks to the next tram first, and spends what's left of the gap there.
fn steps_of(network: Network, pieces: [Piece]) -> List<Step> {
  var driver = Driver { time: sign_on_time(network, pieces[0]), stop: depot_stop }
  driver.stay(network, :sign_on, network.terms.sign_on)
  for at, piece in pieces {
    driver.walk_to(network, piece.start.stop)
    if driver.time < piece.start.time {
      activity: Activity = if is_meal(network, pieces[at - 1], piece) { :meal } else { :wait }
      driver.stay(network, activity, piece.start.time - driver.time)
    }

    driver.go(network, :drive, piece.minutes(), piece.end.stop, network.tram_names[piece.tram])
  }

  driver.walk_to(network, depot_stop)
  driver.stay(network, :sign_off, network.terms.sign_off)
  driver.steps
}

// Follows a driver through a duty, so that each step begins when and where the last one ended.
type Driver { time: Int, stop: Stop, steps: List<Step> = [] }

fn Driver.stay(edit self, network: Network, activity: Activity, minutes: Int) {
  @go(network, activity, minutes, @stop)
}

fn Driver.walk_to(edit self, network: Network, stop: Stop) {
  if stop != @stop { @go(network, :walk, network.stops.walk(@stop, stop), stop) }
}

fn Driver.go(
  edit self,
  network: Network,
  activity: Activity,
  minutes: Int,
  to: Stop,
  tram: Str? = none,
) {
  @steps.push(Step {
    activity,
    tram,
    start: Time { minutes: @time },
    from: network.stops.name(@stop),
    end: Time { minutes: @time + minutes },
    to: network.stops.name(to),
  })

  @time += minutes
  @stop = to
}

fn uncovered_work(network: Network, work: Uncovered) -> UncoveredWork {
  Piece { tram, start, end } = work.piece
  UncoveredWork {
    tram: network.tram_names[tram],
    start: Time { minutes: start.time },
    from: network.stops.name(start.stop),
    end: Time { minutes: end.time },
    to: network.stops.name(end.stop),
    reason: work.reason,
  }
}
