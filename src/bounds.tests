import ./depot { Terms }
import ./exhaustive { has_a_duty }
import ./generated { some_depot }
import ./legal { is_legal }
import ./samples { network_of, usual_terms }

fn is_allowed(terms: Terms) -> Bool {
  may_allow_a_duty(network_of(["05:00 Depot, 05:30 South", "06:10 South, 06:30 Depot"], terms))
}

test "the shortest duty is allowed to the minute, with a meal or without" {
  expect is_allowed(Terms { ..usual_terms, max_span: 55 })
  expect not is_allowed(Terms { ..usual_terms, max_span: 54 })
  expect is_allowed(Terms { ..usual_terms, max_without_meal: 40, max_span: 105 })
  expect not is_allowed(Terms { ..usual_terms, max_without_meal: 39, max_span: 105 })
  expect not is_allowed(Terms { ..usual_terms, max_without_meal: 40, max_span: 104 })
}

test "a day is never given up on if it has any duty" {
  set_time_limit(120s)
  var given_up = 0, needing_company = 0
  for seed in 0..6000 {
    var depot = some_depot(seed, max_trams: 3, max_calls: 4, has_mess_room: seed % 2 == 0)
    depot.terms.max_without_meal = 20 + seed % 101
    network = Network(depot)
    if not 2 <= network.legs.size <= 9 { continue }
    if has_a_duty(network) {
      expect may_allow_a_duty(network)
      needing_company += Int(not network.legs.any(leg => is_legal(network, [leg])))
    } else {
      given_up += Int(not may_allow_a_duty(network))
    }
  }

  expect given_up >= 500 and needing_company >= 20
}
