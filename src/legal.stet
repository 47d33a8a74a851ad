// The rules that a duty has to keep. The spec functions state them, and `is_legal` tests them.
import ./depot { Terms }
import ./network { Network }
import ./pieces { Piece, driving_minutes }
import ./stops { Stop, depot_stop }

pub spec fn keeps_rules(network: Network, pieces: [Piece]) -> Bool {
  pieces.size > 0
    and changes_at_relief_stops(network, pieces)
    and has_time_to_walk(network, pieces)
    and work_end(network, pieces, pieces.size - 1) - work_start(network, pieces, 0)
      <= network.terms.max_span
    and every last in 0..pieces.size { has_meal_in_time(network, pieces, last) }
}

pub spec fn changes_at_relief_stops(network: Network, pieces: [Piece]) -> Bool {
  every piece in pieces {
    network.stops.is_relief(piece.start.stop) and network.stops.is_relief(piece.end.stop)
  }
}

pub spec fn has_time_to_walk(network: Network, pieces: [Piece]) -> Bool {
  every at in 0..pieces.size - 1 { rest_after(network, pieces, at) >= 0 }
}

// However far back one looks from a piece, either there was a meal or the work is within the
// limits.
pub spec fn has_meal_in_time(network: Network, pieces: [Piece], last: Int) -> Bool {
  require 0 <= last < pieces.size

  every first in 0..last + 1 {
    has_meal_between(network, pieces, first, last) or is_short_spell(network, pieces, first, last)
  }
}

pub spec fn has_meal_between(network: Network, pieces: [Piece], first: Int, last: Int) -> Bool {
  require 0 <= first <= last < pieces.size

  any at in first..last { has_meal_after(network, pieces, at) }
}

// Says whether a full meal is left of a gap, after the walks to where it's taken and on from there.
pub spec fn has_meal_after(network: Network, pieces: [Piece], at: Int) -> Bool {
  require 0 <= at < pieces.size - 1

  (stops, end, start) = (network.stops, pieces[at].end, pieces[at + 1].start)
  stop = stops.mess_room else start.stop
  walking = stops.walking_time(end.stop, stop) + stops.walking_time(stop, start.stop)
  start.time - end.time - walking >= network.terms.min_meal
}

// Where the driver spends the break after a piece.
pub spec fn break_stop(network: Network, pieces: [Piece], at: Int) -> Stop {
  require 0 <= at < pieces.size - 1

  next = pieces[at + 1].start.stop
  if has_meal_after(network, pieces, at) { network.stops.mess_room else next } else { next }
}

// What's left of the gap after a piece, without the walking.
pub spec fn rest_after(network: Network, pieces: [Piece], at: Int) -> Int {
  require 0 <= at < pieces.size - 1

  work_start(network, pieces, at + 1) - work_end(network, pieces, at)
}

// Says whether the pieces from `first` to `last` may be worked with no meal.
spec fn is_short_spell(network: Network, pieces: [Piece], first: Int, last: Int) -> Bool {
  require 0 <= first <= last < pieces.size

  driving = driving_minutes(pieces[first..last + 1])
  working = work_end(network, pieces, last) - work_start(network, pieces, first)
  driving <= network.terms.max_continuous_driving and working <= network.terms.max_without_meal
}

// When work on a piece begins: with the walk from the break, or with signing on and walking out.
pub spec fn work_start(network: Network, pieces: [Piece], at: Int) -> Int {
  require 0 <= at < pieces.size

  start = pieces[at].start
  if at > 0 {
    return start.time - network.stops.walking_time(break_stop(network, pieces, at - 1), start.stop)
  }

  start.time - network.stops.walking_time(depot_stop, start.stop) - network.terms.sign_on
}

// When work on a piece ends: after the walk to the break, or after walking back and signing off.
pub spec fn work_end(network: Network, pieces: [Piece], at: Int) -> Int {
  require 0 <= at < pieces.size

  end = pieces[at].end
  if at + 1 < pieces.size {
    return end.time + network.stops.walking_time(end.stop, break_stop(network, pieces, at))
  }

  end.time + network.stops.walking_time(end.stop, depot_stop) + network.terms.sign_off
}

// Says whether one driver may work these pieces, in this order.
pub fn is_legal(network: Network, pieces: [Piece]) -> Bool {
  claim result == keeps_rules(network, pieces)

  first = pieces.first() else return false
  if not pieces.all(piece => has_relief_ends(network, piece)) { return false }

  terms = network.terms
  signs_on = sign_on_time(network, first)
  signs_off = sign_off_time(network, pieces[pieces.size - 1])
  if signs_off - signs_on > terms.max_span { return false }

  var working_since = signs_on, driving = 0
  spec var spell = 0  // The first piece since the last meal.
  for at, piece in pieces {
    invariant working_since == work_start(network, pieces, spell)
    invariant driving == driving_minutes(pieces[spell..at])
    invariant spell == 0 or has_meal_after(network, pieces, spell - 1)
    invariant every gap in spell..min(at, pieces.size - 1) {
      not has_meal_after(network, pieces, gap)
    }

    invariant every gap in 0..min(at, pieces.size - 1) { rest_after(network, pieces, gap) >= 0 }
    invariant every later in spell..min(at + 1, pieces.size) {
      working_since <= work_start(network, pieces, later)
    }

    invariant every last in 0..at { has_meal_in_time(network, pieces, last) }

    driving += piece.minutes()
    prove driving == driving_minutes(pieces[spell..at + 1])
    if driving > terms.max_continuous_driving { return false }
    if pieces.get(at + 1) is some(next) {
      rest = break_between(network, piece, next)
      if rest.start - working_since > terms.max_without_meal { return false }
      if rest.start > rest.end { return false }
      if rest.is_meal {
        (working_since, driving) = (rest.end, 0)
        spec spell = at + 1
      }
    } else if signs_off - working_since > terms.max_without_meal {
      return false
    }
  }

  true
}

// Adds up the minutes by which a duty of these pieces would be late for a tram or over a limit.
// It only steers the search, and `is_legal` has the last word.
pub fn overrun(network: Network, pieces: [Piece]) -> Int {
  require pieces.size > 0

  terms = network.terms
  signs_on = sign_on_time(network, pieces[0])
  signs_off = sign_off_time(network, pieces[pieces.size - 1])
  var minutes = max(signs_off - signs_on - terms.max_span, 0), working_since = signs_on, driving = 0
  for at, piece in pieces {
    driving += piece.minutes()
    next = pieces.get(at + 1) else break
    rest = break_between(network, piece, next)
    minutes += max(rest.start - rest.end, 0)
    if rest.is_meal {
      minutes += spell_overrun(terms, driving, rest.start - working_since)
      (working_since, driving) = (rest.end, 0)
    }
  }

  minutes + spell_overrun(terms, driving, signs_off - working_since)
}

fn spell_overrun(terms: Terms, driving: Int, working: Int) -> Int {
  max(driving - terms.max_continuous_driving, 0) + max(working - terms.max_without_meal, 0)
}

pub fn has_relief_ends(network: Network, piece: Piece) -> Bool {
  network.stops.is_relief(piece.start.stop) and network.stops.is_relief(piece.end.stop)
}

pub fn sign_on_time(network: Network, first: Piece) -> Int {
  first.start.time - network.stops.walk(depot_stop, first.start.stop) - network.terms.sign_on
}

pub fn sign_off_time(network: Network, last: Piece) -> Int {
  last.end.time + network.stops.walk(last.end.stop, depot_stop) + network.terms.sign_off
}

// Where and when a driver is at rest between two pieces. With no time for the walk, it ends before
// it starts.
pub data Break { stop: Stop, start: Int, end: Int, is_meal: Bool }

// A driver goes to the mess room if that leaves time for a meal, and otherwise straight to the next
// tram. A break there is only a meal if the depot has no mess room.
pub fn break_between(network: Network, piece: Piece, next: Piece) -> Break {
  (stops, min_meal) = (network.stops, network.terms.min_meal)
  if stops.mess_room is some(room) {
    start = piece.end.time + stops.walk(piece.end.stop, room)
    end = next.start.time - stops.walk(room, next.start.stop)
    if end - start >= min_meal { return Break { stop: room, start, end, is_meal: true } }
  }

  start = piece.end.time + stops.walk(piece.end.stop, next.start.stop)
  is_meal = stops.mess_room is none and next.start.time - start >= min_meal
  Break { stop: next.start.stop, start, end: next.start.time, is_meal }
}
