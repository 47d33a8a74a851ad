// Choosing between the ways to cut and join the work.
import ./cost { outcome_of, total_cost }
import ./drafts { Draft, are_broken_up, drafts_follow, is_regrouping }
import ./improving { improve }
import ./mending { mend }
import ./network { Network }
import ./swapping { Effort }

// Mends each sketch, which has the same work as `drafts`, and improves it for a short trial.
// Returns the cheapest of them all.
pub fn best_after_trials(
  network: Network,
  take drafts: List<Draft>,
  sketches: [List<Draft>],
  effort: Effort,
) -> List<Draft> {
  proved require every sketch in sketches { is_regrouping(drafts, sketch, network.legs) }

  claim is_regrouping(old drafts, result, network.legs)
  claim outcome_of(network, result).is_no_worse_than(outcome_of(network, old drafts))
  claim if effort.rounds == 0 { result == old drafts }
  claim if drafts_follow(old drafts, network.legs) and are_broken_up(network, old drafts) {
    are_broken_up(network, result)
  }

  if effort.rounds == 0 { return drafts }

  // The sketch with fewer duties at first may be the one that can't be improved, so rivals are
  // judged after a short trial.
  trial = Effort { ..effort, rounds: if sketches.size > 1 { effort.rounds / 10 } else { 0 } }
  var best = drafts
  for sketch in sketches {
    tried = improve(network, mend(network, sketch, effort), trial)
    if total_cost(network, tried) < total_cost(network, best) { best = tried }
  }

  best
}
