// How much of a duty is paid.
import ./legal { break_between, has_meal_between, keeps_rules, work_end, work_start }
import ./network { Network }
import ./pieces { Piece }

// A duty is paid from signing on to signing off, less one meal of the shortest length.
pub spec fn minutes_owed(network: Network, pieces: [Piece]) -> Int {
  require pieces.size > 0

  last = pieces.size - 1
  on_duty = work_end(network, pieces, last) - work_start(network, pieces, 0)
  meal = if has_meal_between(network, pieces, 0, last) { network.terms.min_meal } else { 0 }
  max(on_duty - meal, network.terms.min_paid)
}

pub fn paid_minutes(network: Network, pieces: [Piece]) -> Int {
  require pieces.size > 0

  claim result == minutes_owed(network, pieces)

  // Nobody drives, walks, or signs on or off for nothing.
  claim if keeps_rules(network, pieces) { result >= minutes_worked(network, pieces, pieces.size) }

  var unpaid = 0
  for at in 0..pieces.size - 1 {
    invariant unpaid
      == if has_meal_between(network, pieces, 0, at) { network.terms.min_meal } else { 0 }
    invariant if legal.has_time_to_walk(network, pieces) {
      minutes_worked(network, pieces, at + 1) + unpaid
        <= work_end(network, pieces, at) - work_start(network, pieces, 0)
    }

    if break_between(network, pieces[at], pieces[at + 1]).is_meal {
      unpaid = network.terms.min_meal
    }
  }

  signs_on = legal.sign_on_time(network, pieces[0])
  signs_off = legal.sign_off_time(network, pieces[pieces.size - 1])
  max(signs_off - signs_on - unpaid, network.terms.min_paid)
}

// The driving, walking and signing on or off that go with a duty's first `count` pieces.
pub spec fn minutes_worked(network: Network, pieces: [Piece], count: Int) -> Int {
  require 0 <= count <= pieces.size

  if count == 0 { return 0 }
  last = count - 1
  minutes_worked(network, pieces, last)
    + work_end(network, pieces, last)
    - work_start(network, pieces, last)
}
