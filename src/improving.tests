import ./cutting { cut }
import ./depot { Terms }
import ./joining { join }
import ./samples { duty_text, hourly, network_of, usual_terms }

// Starts from drafts that are given as positions in the network's legs.
fn improved(trams: [Str], start: [List<Int>], terms: Terms = usual_terms) -> List<Text> {
  network = network_of(trams, terms)
  first = Candidate(network, start.map(legs => legs.map(at => network.legs[at])))
  drafts = improve(network, first, Effort {}).drafts
  drafts.filter(draft => not draft.is_empty()).map(draft => duty_text(network, draft)).sorted()
}

test "second halves are swapped to save paid time" {
  trams = [
    "05:00 Depot, 08:00 Depot",
    "06:00 Depot, 07:00 Depot",
    "09:00 Depot, 10:00 Depot",
    "09:00 Depot, 13:00 Depot",
  ]

  // One duty is under the minimum before the swap, and neither is after it.
  expect improved(trams, [[0, 3], [1, 2]], Terms { ..usual_terms, min_paid: 270 }) == [
    "0: 05:00 Depot, 08:00 Depot + 2: 09:00 Depot, 10:00 Depot",
    "1: 06:00 Depot, 07:00 Depot + 3: 09:00 Depot, 13:00 Depot",
  ]
}

test "a handover is moved to make room for a meal, which saves a driver" {
  trams = ["05:00 Depot, 08:00 North, 09:00 North, 12:00 Depot", "09:00 North, 13:00 Depot"]
  expect improved(trams, [[0, 1], [2], [3]])
    == ["0: 05:00 Depot, 08:00 North + 1: 09:00 North, 13:00 Depot", "0: 08:00 North, 12:00 Depot"]
}

test "a duty is split if that covers more work" {
  trams = ["05:00 Depot, 09:00 South", "06:00 Depot, 08:00 Depot", "09:40 South, 12:00 Depot"]
  expect improved(trams, [[0], [1, 2]], Terms { ..usual_terms, max_without_meal: 250 })
    == ["0: 05:00 Depot, 09:00 South + 2: 09:40 South, 12:00 Depot", "1: 06:00 Depot, 08:00 Depot"]
}

test "work that can be driven isn't left uncovered with work that can't" {
  trams = ["05:00 South, 09:00 South", "10:00 Depot, 11:00 Depot"]
  expect improved(trams, [[0, 1]], Terms { ..usual_terms, max_without_meal: 250 })
    == ["0: 05:00 South, 09:00 South", "1: 10:00 Depot, 11:00 Depot"]
}

test "the effort alone decides the result, and no rounds change nothing" {
  network = network_of([hourly(5, 24), hourly(6, 20)])
  first = Candidate(network, join(network, cut(network, network.legs, :length)))
  effort = Effort { rounds: 5, seed: each(0..3) }
  expect improve(network, first, effort) == improve(network, first, effort)
  expect improve(network, first, effort).cost < first.cost
  expect improve(network, first, Effort { rounds: 0 }) == first
}
