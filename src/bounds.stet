// A quick way to tell that the terms allow no duty at all, so that none is searched for.
import ./legal { has_relief_ends, keeps_rules }
import ./network { Network }
import ./pieces { Piece }
import ./stops { Stop, depot_stop }

// Is only false if even the shortest imaginable duty, with a meal or without, is over a limit. It
// pays no heed to when the trams run, so there may be no duty though it's true.
pub fn may_allow_a_duty(network: Network) -> Bool {
  claim result or every leg in network.legs { not keeps_rules(network, [leg]) }

  (terms, room) = (network.terms, network.stops.mess_room)
  legs = network.legs.filter(leg => may_be_driven(network, leg))
  if legs.is_empty() { return false }

  whole = terms.sign_on + shortest_spell(network, legs, depot_stop, depot_stop) + terms.sign_off
  if whole <= min(terms.max_without_meal, terms.max_span) { return true }

  before_meal = terms.sign_on + shortest_spell(network, legs, depot_stop, room)
  after_meal = shortest_spell(network, legs, room, depot_stop) + terms.sign_off
  max(before_meal, after_meal) <= terms.max_without_meal
    and before_meal + terms.min_meal + after_meal <= terms.max_span
}

fn may_be_driven(network: Network, leg: Piece) -> Bool {
  has_relief_ends(network, leg) and leg.minutes() <= network.terms.max_continuous_driving
}

// The least time that it could take to walk from one stop, drive one leg or more, and walk to
// another.
fn shortest_spell(network: Network, legs: [Piece], from: Stop?, to: Stop?) -> Int {
  require legs.size > 0

  claim every leg in legs {
    result <= walk(network, from, leg.start.stop) + leg.minutes() + walk(network, leg.end.stop, to)
  }

  var only_leg = Int.max_value(), first_leg = Int.max_value(), last_leg = Int.max_value()
  for leg in legs {
    there = walk(network, from, leg.start.stop)
    onward = walk(network, leg.end.stop, to)
    only_leg = min(only_leg, there + leg.minutes() + onward)
    first_leg = min(first_leg, there + leg.minutes())
    last_leg = min(last_leg, leg.minutes() + onward)
  }

  min(only_leg, first_leg + last_leg)
}

// A stop that's none could be anywhere, so it takes no time to reach.
fn walk(network: Network, from: Stop?, to: Stop?) -> Int {
  (some(start), some(end)) = (from, to) else return 0
  network.stops.walk(start, end)
}
