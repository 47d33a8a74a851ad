// A quick way to tell that the terms allow no duty at all, so that none is searched for.
import ./legal { has_relief_ends, keeps_rules }
import ./network { Network }
import ./pieces { Piece, Point }
import ./stops { Stop, depot_stop }

// Is only false if even the shortest imaginable duty, with a meal or without, is over a limit. It
// judges each spell between meals by itself, so there may be no duty though it's true.
pub fn may_allow_a_duty(network: Network) -> Bool {
  claim result or every leg in network.legs { not keeps_rules(network, [leg]) }

  (terms, room) = (network.terms, network.stops.mess_room)
  legs = network.legs.filter(leg => may_be_driven(network, leg)).sorted_by(leg => leg.start.time)
  if legs.is_empty() { return false }

  whole = terms.sign_on + shortest_spell(network, legs, depot_stop, depot_stop) + terms.sign_off
  if whole <= min(terms.max_without_meal, terms.max_span) { return true }

  before_meal = terms.sign_on + shortest_spell(network, legs, depot_stop, room)
  after_meal = shortest_spell(network, legs, room, depot_stop) + terms.sign_off
  max(before_meal, after_meal) <= terms.max_without_meal
    and before_meal + terms.min_meal + after_meal <= terms.max_span
}

fn may_be_driven(network: Network, leg: Piece) -> Bool {
  has_relief_ends(network, leg) and leg.minutes() <= network.terms.max_continuous_driving
}

// The end of a leg that a driver could have worked, and the latest that their spell could begin.
data Arrival { since: Int, point: Point }

// The least time that it takes to walk from one stop, drive one leg or more, and walk to another.
// If that's over a limit, the result may be greater still. Legs are in order of starting.
fn shortest_spell(network: Network, legs: [Piece], from: Stop?, to: Stop?) -> Int {
  claim every leg in legs {
    result <= walk(network, from, leg.start.stop) + leg.minutes() + walk(network, leg.end.stop, to)
  }

  longest = min(network.terms.max_without_meal, network.terms.max_span)
  var shortest = Int.max_value(), arrivals = List<Arrival>()
  for leg in legs {
    start = leg.start
    arrivals.retain(arrival => start.time - arrival.since < min(shortest, longest))

    var since = start.time - walk(network, from, start.stop)
    for arrival in arrivals {
      if arrival.point.time + network.stops.walk(arrival.point.stop, start.stop) <= start.time {
        since = max(since, arrival.since)
      }
    }

    shortest = min(shortest, leg.end.time + walk(network, leg.end.stop, to) - since)
    arrivals.push(Arrival { since, point: leg.end })
  }

  shortest
}

// A stop that's none could be anywhere, so it takes no time to reach.
fn walk(network: Network, from: Stop?, to: Stop?) -> Int {
  (some(start), some(end)) = (from, to) else return 0
  network.stops.walk(start, end)
}
