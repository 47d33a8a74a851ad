// The rules that a duty has to keep. The spec functions state them, and `is_legal` tests them.
import ./network { Network }
import ./pieces { Piece, driving_minutes }
import ./stops { depot_stop }

pub spec fn keeps_rules(network: Network, pieces: [Piece]) -> Bool {
  pieces.size > 0
    and changes_at_relief_stops(network, pieces)
    and has_time_to_walk(network, pieces)
    and spell_end(network, pieces, pieces.size - 1) - spell_start(network, pieces, 0)
      <= network.terms.max_span
    and every last in 0..pieces.size { has_meal_in_time(network, pieces, last) }
}

pub spec fn changes_at_relief_stops(network: Network, pieces: [Piece]) -> Bool {
  every piece in pieces {
    network.stops.is_relief(piece.start.stop) and network.stops.is_relief(piece.end.stop)
  }
}

pub spec fn has_time_to_walk(network: Network, pieces: [Piece]) -> Bool {
  every at in 0..pieces.size - 1 { rest_after(network, pieces, at) >= 0 }
}

// However far back one looks from a piece, either there was a meal or the work is within the
// limits.
pub spec fn has_meal_in_time(network: Network, pieces: [Piece], last: Int) -> Bool {
  require 0 <= last < pieces.size

  every first in 0..last + 1 {
    has_meal_between(network, pieces, first, last) or is_short_spell(network, pieces, first, last)
  }
}

pub spec fn has_meal_between(network: Network, pieces: [Piece], first: Int, last: Int) -> Bool {
  require 0 <= first <= last < pieces.size

  any at in first..last { has_meal_after(network, pieces, at) }
}

pub spec fn has_meal_after(network: Network, pieces: [Piece], at: Int) -> Bool {
  require 0 <= at < pieces.size - 1

  rest_after(network, pieces, at) >= network.terms.min_meal
}

// What's left of the gap after a piece, once the driver has walked to the next.
pub spec fn rest_after(network: Network, pieces: [Piece], at: Int) -> Int {
  require 0 <= at < pieces.size - 1

  pieces[at + 1].start.time - spell_end(network, pieces, at)
}

// Says whether the pieces from `first` to `last` may be worked with no meal.
spec fn is_short_spell(network: Network, pieces: [Piece], first: Int, last: Int) -> Bool {
  require 0 <= first <= last < pieces.size

  driving = driving_minutes(pieces[first..last + 1])
  working = spell_end(network, pieces, last) - spell_start(network, pieces, first)
  driving <= network.terms.max_continuous_driving and working <= network.terms.max_without_meal
}

// When work on a piece begins. The first is preceded by signing on and a walk from the depot.
pub spec fn spell_start(network: Network, pieces: [Piece], at: Int) -> Int {
  require 0 <= at < pieces.size

  start = pieces[at].start
  if at > 0 { return start.time }
  start.time - network.stops.walking_time(depot_stop, start.stop) - network.terms.sign_on
}

// When work on a piece ends: after the walk to the next, or after walking back and signing off.
pub spec fn spell_end(network: Network, pieces: [Piece], at: Int) -> Int {
  require 0 <= at < pieces.size

  end = pieces[at].end
  if at + 1 < pieces.size {
    return end.time + network.stops.walking_time(end.stop, pieces[at + 1].start.stop)
  }

  end.time + network.stops.walking_time(end.stop, depot_stop) + network.terms.sign_off
}

// Says whether one driver may work these pieces, in this order.
pub fn is_legal(network: Network, pieces: [Piece]) -> Bool {
  claim result == keeps_rules(network, pieces)

  first = pieces.first() else return false
  if not pieces.all(piece => has_relief_ends(network, piece)) { return false }

  terms = network.terms
  signs_on = sign_on_time(network, first)
  signs_off = sign_off_time(network, pieces[pieces.size - 1])
  if signs_off - signs_on > terms.max_span { return false }

  var working_since = signs_on, driving = 0
  spec var spell = 0  // The first piece since the last meal.
  for at, piece in pieces {
    invariant working_since == spell_start(network, pieces, spell)
    invariant driving == driving_minutes(pieces[spell..at])
    invariant spell == 0 or has_meal_after(network, pieces, spell - 1)
    invariant every gap in spell..min(at, pieces.size - 1) {
      not has_meal_after(network, pieces, gap)
    }

    invariant every gap in 0..min(at, pieces.size - 1) { rest_after(network, pieces, gap) >= 0 }
    invariant every later in spell..min(at + 1, pieces.size) {
      working_since <= spell_start(network, pieces, later)
    }

    invariant every last in 0..at { has_meal_in_time(network, pieces, last) }

    next = pieces.get(at + 1)
    free_at = if next is some(onward) { arrival_time(network, piece, onward) } else { signs_off }
    driving += piece.minutes()
    prove free_at == spell_end(network, pieces, at)
    prove driving == driving_minutes(pieces[spell..at + 1])
    if driving > terms.max_continuous_driving { return false }
    if free_at - working_since > terms.max_without_meal { return false }
    if next is some(onward) {
      if free_at > onward.start.time { return false }
      if is_meal(network, piece, onward) {
        (working_since, driving) = (onward.start.time, 0)
        spec spell = at + 1
      }
    }
  }

  true
}

pub fn has_relief_ends(network: Network, piece: Piece) -> Bool {
  network.stops.is_relief(piece.start.stop) and network.stops.is_relief(piece.end.stop)
}

pub fn sign_on_time(network: Network, first: Piece) -> Int {
  first.start.time - network.stops.walk(depot_stop, first.start.stop) - network.terms.sign_on
}

pub fn sign_off_time(network: Network, last: Piece) -> Int {
  last.end.time + network.stops.walk(last.end.stop, depot_stop) + network.terms.sign_off
}

// When a driver who leaves one piece reaches the stop where the next begins.
pub fn arrival_time(network: Network, piece: Piece, next: Piece) -> Int {
  piece.end.time + network.stops.walk(piece.end.stop, next.start.stop)
}

// Says whether the gap between two pieces leaves time for a meal, after the walk.
pub fn is_meal(network: Network, piece: Piece, next: Piece) -> Bool {
  next.start.time - arrival_time(network, piece, next) >= network.terms.min_meal
}
