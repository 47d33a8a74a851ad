// A way to share out the work that could become the roster. Each stage of swapping keeps the
// cheapest that it has seen.
import ./cost { Cost, outcome_of, total_cost }
import ./drafts { Draft, are_broken_up, break_up_illegal, drafts_follow, is_regrouping }
import ./network { Network }

pub type Candidate { pub readonly drafts: List<Draft>, pub readonly cost: Cost }

pub spec fn Candidate.has_true_cost(self, network: Network) -> Bool {
  @cost.measures(outcome_of(network, @drafts))
}

// Says whether it has the same work as these drafts, with no illegal one left whole.
pub spec fn Candidate.is_made_from(self, network: Network, drafts: [Draft]) -> Bool {
  is_regrouping(drafts, @drafts, network.legs)
    and @has_true_cost(network)
    and (are_broken_up(network, @drafts) or not drafts_follow(drafts, network.legs))
}

// Breaks up the drafts that aren't legal, and works out what they all cost.
pub fn Candidate.new(network: Network, drafts: [Draft]) -> Candidate {
  claim result.is_made_from(network, drafts)

  broken = break_up_illegal(network, drafts)
  Candidate { cost: total_cost(network, broken), drafts: broken }
}

// On a tie, the one that was found first stays.
pub fn Candidate.keep_cheaper(edit self, take rival: Candidate) {
  if rival.cost < @cost { self = rival }
}
