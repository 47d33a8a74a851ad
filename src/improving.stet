// The last stage of planning: swapping pieces to make the roster cheaper.
import ./candidate { Candidate }
import ./cost { cost_of }
import ./drafts { are_broken_up, drafts_follow, gather_illegal, is_regrouping }
import ./network { Network }
import ./pieces { Piece }
import ./swapping { Effort, Search, temperature_in }

// These and the weights below are in paid minutes, and were tuned on made-up depots of 20 and 60
// trams.
const first_temperature = 60.0
const last_temperature = 2.0

// Returns the cheapest candidate that any round ended with, or `first` if none was cheaper.
pub fn improve(network: Network, first: Candidate, effort: Effort) -> Candidate {
  claim is_regrouping(first.drafts, result.drafts, network.legs)
  claim result.cost <= first.cost
  claim if first.has_true_cost(network) { result.has_true_cost(network) }
  claim if effort.rounds == 0 { result == first }
  claim if drafts_follow(first.drafts, network.legs) and are_broken_up(network, first.drafts) {
    are_broken_up(network, result.drafts)
  }

  var search = Search(network, gather_illegal(network, first.drafts), effort.seed)
  var best = first
  for round in 0..effort.rounds {
    invariant is_regrouping(first.drafts, search.drafts, network.legs)

    // The search may get worse, but `best` is only ever replaced by something better.
    invariant best.cost <= first.cost

    temperature = temperature_in(round, effort, first_temperature, last_temperature)
    improving_round(network, edit search, temperature)
    latest = Candidate(network, search.drafts)

    // Every draft gets its share of a round, and there may be thousands of uncovered legs.
    if latest.cost.uncovered > 0 {
      search.restart(network, gather_illegal(network, latest.drafts))
    }

    best.keep_cheaper(latest)
  }

  best
}

// Each round tries this many swaps for every draft.
const tries_per_round = 100

fn improving_round(network: Network, edit search: Search, temperature: F64) {
  claim is_regrouping(old search.drafts, search.drafts, network.legs)

  count = search.drafts.size
  for attempt in 0..tries_per_round * count {
    one = attempt % count
    search.try_swap(network, one, temperature, draft => improving_energy(network, draft))
  }
}

const uncovered_weight = 1_000_000.0
const duty_weight = 1_000.0
const filling_weight = 300.0

// A draft's cost as the one number that steers the search. A half-full duty gets an extra charge,
// which drains short duties into long ones until the short ones can be dropped.
fn improving_energy(network: Network, draft: [Piece]) -> F64 {
  cost = cost_of(network, draft)
  if cost.duties == 0 { return uncovered_weight * F64(cost.uncovered) }
  fullness = F64(draft.sum(piece => piece.minutes())) / F64(network.terms.max_span)
  duty_weight + F64(cost.minutes) + filling_weight * fullness * (1.0 - fullness)
}
