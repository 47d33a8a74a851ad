// Searches that try every set of a day's legs, for the tests to compare the planner with. A set is
// written as the bits of a number, with the legs in order of starting.
import ./legal { is_legal }
import ./network { Network }
import ./pieces { Piece }

fn legs_by_start(network: Network) -> List<Piece> { network.legs.sorted_by(leg => leg.start.time) }

// Says of each set whether it's a legal duty.
fn legal_sets(network: Network) -> List<Bool> {
  legs = legs_by_start(network)
  List.filled_by(1 << legs.size, set => {
    var pieces = List<Piece>()
    for at, leg in legs {
      if ((set >> at) & 1) == 1 { pieces.push(leg) }
    }

    is_legal(network, pieces)
  })
}

pub fn has_a_duty(network: Network) -> Bool { legal_sets(network).has(true) }

// Returns the fewest minutes that can be left uncovered, and the fewest duties that can do it.
pub fn optimum(network: Network) -> (Int, Int) {
  is_duty = legal_sets(network)
  var best: List<(Int, Int)> = [(0, 0)]
  for at, leg in legs_by_start(network) {
    // These are the sets whose last leg is this one. It's uncovered, or in one of their duties.
    for set in (1 << at)..(2 << at) {
      (uncovered, duties) = best[set - (1 << at)]
      var least = (uncovered + leg.minutes(), duties), duty = set
      while duty >= (1 << at) {
        rest = best[set - duty]
        if is_duty[duty] and (rest.0, rest.1 + 1) < least { least = (rest.0, rest.1 + 1) }
        duty = (duty - 1) & set
      }

      best.push(least)
    }
  }

  best[best.size - 1]
}
