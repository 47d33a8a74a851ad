// The last stage of planning: swapping pieces to make the roster cheaper.
import ./cost { cost_of, outcome_of, total_cost }
import ./drafts {
  Draft, are_broken_up, break_up_illegal, drafts_follow, gather_illegal, is_regrouping,
}
import ./network { Network }
import ./pieces { Piece }
import ./swapping { Effort, Search, temperature_in }

// These and the weights below are in paid minutes, and were tuned on made-up depots of 20 and 60
// trams.
const first_temperature = 60.0
const last_temperature = 2.0

// Returns the cheapest drafts that any round ended with, once the illegal ones are broken up.
pub fn improve(network: Network, take drafts: List<Draft>, effort: Effort) -> List<Draft> {
  claim is_regrouping(old drafts, result, network.legs)
  claim outcome_of(network, result).is_no_worse_than(outcome_of(network, old drafts))
  claim if effort.rounds == 0 { result == old drafts }
  claim if drafts_follow(old drafts, network.legs) and are_broken_up(network, old drafts) {
    are_broken_up(network, result)
  }

  var search = Search(network, gather_illegal(network, drafts), effort.seed)
  var best = drafts, best_cost = total_cost(network, best)
  for round in 0..effort.rounds {
    invariant is_regrouping(old drafts, search.drafts, network.legs)
    invariant best_cost.measures(outcome_of(network, best))

    // The search may get worse, but `best` is only ever replaced by something better.
    invariant outcome_of(network, best).is_no_worse_than(outcome_of(network, old drafts))

    temperature = temperature_in(round, effort, first_temperature, last_temperature)
    improving_round(network, edit search, temperature)
    candidate = break_up_illegal(network, search.drafts)
    cost = total_cost(network, candidate)
    if cost < best_cost { (best, best_cost) = (candidate, cost) }

    // Every draft gets its share of a round, and there may be thousands of uncovered legs.
    if cost.uncovered > 0 { search.restart(network, gather_illegal(network, candidate)) }
  }

  best
}

// Each round tries this many swaps for every draft.
const tries_per_round = 100

fn improving_round(network: Network, edit search: Search, temperature: F64) {
  claim is_regrouping(old search.drafts, search.drafts, network.legs)

  count = search.drafts.size
  for attempt in 0..tries_per_round * count {
    search.try_swap(
      network,
      attempt % count,
      temperature,
      draft => improving_energy(network, draft),
    )
  }
}

const uncovered_weight = 1_000_000.0
const duty_weight = 1_000.0
const filling_weight = 300.0

// A draft's cost as the one number that steers the search. A half-full duty gets an extra charge,
// which drains short duties into long ones until the short ones can be dropped.
fn improving_energy(network: Network, draft: [Piece]) -> F64 {
  cost = cost_of(network, draft)
  if cost.duties == 0 { return uncovered_weight * F64(cost.uncovered) }
  fullness = F64(draft.sum(piece => piece.minutes())) / F64(network.terms.max_span)
  duty_weight + F64(cost.minutes) + filling_weight * fullness * (1.0 - fullness)
}
