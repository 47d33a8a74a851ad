// Choosing between the ways to cut and join the work.
import ./candidate { Candidate }
import ./drafts { Draft, are_broken_up, drafts_follow, is_regrouping }
import ./improving { improve }
import ./mending { mend }
import ./network { Network }
import ./swapping { Effort }

// Mends each sketch, which has the same work as `first`, and improves it for a short trial. Returns
// the cheapest of them all.
pub fn best_after_trials(
  network: Network,
  first: Candidate,
  sketches: [List<Draft>],
  effort: Effort,
) -> Candidate {
  proved require every sketch in sketches { is_regrouping(first.drafts, sketch, network.legs) }

  claim is_regrouping(first.drafts, result.drafts, network.legs)
  claim result.cost <= first.cost
  claim if first.has_true_cost(network) { result.has_true_cost(network) }
  claim if effort.rounds == 0 { result == first }
  claim if drafts_follow(first.drafts, network.legs) and are_broken_up(network, first.drafts) {
    are_broken_up(network, result.drafts)
  }

  if effort.rounds == 0 { return first }

  // The sketch with fewer duties at first may be the one that can't be improved, so rivals are
  // judged after a short trial.
  trial = Effort { ..effort, rounds: if sketches.size > 1 { effort.rounds / 10 } else { 0 } }
  var best = first
  for sketch in sketches {
    best.keep_cheaper(improve(network, mend(network, sketch, effort), trial))
  }

  best
}
