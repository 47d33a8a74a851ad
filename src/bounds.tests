import ./audit { some_depot, with_some_mess_room }
import ./depot { Terms }
import ./legal { is_legal }
import ./samples { network_of, usual_terms }

fn is_allowed(terms: Terms) -> Bool {
  may_allow_a_duty(network_of(["05:00 Depot, 05:30 South", "06:10 South, 06:30 Depot"], terms))
}

test "the shortest duty is allowed to the minute, with a meal or without" {
  expect is_allowed(Terms { ..usual_terms, max_span: 55 })
  expect not is_allowed(Terms { ..usual_terms, max_span: 54 })
  expect is_allowed(Terms { ..usual_terms, max_without_meal: 40, max_span: 105 })
  expect not is_allowed(Terms { ..usual_terms, max_without_meal: 39, max_span: 105 })
  expect not is_allowed(Terms { ..usual_terms, max_without_meal: 40, max_span: 104 })
}

// Tries every set of legs, which is written as the bits of a number.
fn has_a_duty(network: Network) -> Bool {
  legs = network.legs.sorted_by(leg => leg.start.time)
  for set in 0..1 << legs.size {
    var pieces = List<Piece>()
    for at, leg in legs {
      if ((set >> at) & 1) == 1 { pieces.push(leg) }
    }

    if is_legal(network, pieces) { return true }
  }

  false
}

test "a day is never given up on if it has any duty" {
  set_time_limit(120s)
  var given_up = 0, needing_company = 0
  for seed in 0..6000 {
    var depot = some_depot(seed, max_trams: 3, max_calls: 4)
    if seed % 2 == 0 { depot = with_some_mess_room(depot, seed) }
    depot.terms.max_without_meal = 20 + seed % 101
    network = Network(depot)
    if not 2 <= network.legs.size <= 9 { continue }
    if has_a_duty(network) {
      expect may_allow_a_duty(network)
      needing_company += Int(not network.legs.any(leg => is_legal(network, [leg])))
    } else {
      given_up += Int(not may_allow_a_duty(network))
    }
  }

  expect given_up >= 500 and needing_company >= 20
}
