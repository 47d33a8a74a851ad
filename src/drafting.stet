// The stages of planning, in order: cutting, joining, mending and improving.
import ./candidate { Candidate }
import ./cost { outcome_of }
import ./cutting { Awkwardness, cut }
import ./drafts { Draft, are_broken_up, drafts_follow, times_drafted }
import ./improving { improve }
import ./joining { join }
import ./mending { mend }
import ./network { Network }
import ./pieces { Piece, TramMinute, all_follow, times_covered }
import ./swapping { Effort }

// Shares the legs out into legal duties, and single legs that no duty was found for.
pub fn draft_duties(network: Network, legs: [Piece], effort: Effort) -> List<Draft> {
  claim every minute: TramMinute { times_drafted(result, minute) == times_covered(legs, minute) }
  claim if all_follow(legs, network.legs) {
    drafts_follow(result, network.legs) and are_broken_up(network, result)
  }

  // What's there before any swapping doesn't depend on the effort, and the result is no worse.
  claim sketches_of(network, legs) returns _
  claim if sketches_of(network, legs) returns ways {
    cheapest_of(network, ways) returns _
      and if cheapest_of(network, ways) returns first {
        outcome_of(network, result).is_no_worse_than(outcome_of(network, first.drafts))
          and (effort.rounds > 0 or result == first.drafts)
      }
  }

  sketches = sketches_of(network, legs)
  unswapped = cheapest_of(network, sketches)
  if effort.rounds == 0 { return unswapped.drafts }

  promising = best_after_trials(network, unswapped, sketches, effort)
  improve(network, promising, effort).drafts
}

// The drafts that come of cutting the work in one way and joining it. They needn't be legal.
type Sketch = List<Draft>

fn sketches_of(network: Network, legs: [Piece]) -> List<Sketch> {
  claim result.size > 0
  claim every sketch in result {
    every minute: TramMinute { times_drafted(sketch, minute) == times_covered(legs, minute) }
  }

  claim if all_follow(legs, network.legs) {
    every sketch in result { drafts_follow(sketch, network.legs) }
  }

  var sketches = Awkwardness.all.map(measure => join(network, cut(network, legs, measure)))
  sketches.dedup()
  sketches
}

fn cheapest_of(network: Network, sketches: [Sketch]) -> Candidate {
  require sketches.size > 0

  claim any sketch in sketches { result.is_made_from(network, sketch) }

  rivals = sketches.map(sketch => Candidate(network, sketch))
  rivals.min_by(rival => rival.cost) else panic("there's a way to cut")
}

// The sketch with fewer duties at first may be the one that can't be improved. So each is mended,
// and rivals are judged after a short trial of improving them.
fn best_after_trials(
  network: Network,
  unswapped: Candidate,
  sketches: [Sketch],
  effort: Effort,
) -> Candidate {
  claim result.cost <= unswapped.cost
  claim result == unswapped or any sketch in sketches { result.is_made_from(network, sketch) }

  trial = Effort { ..effort, rounds: if sketches.size > 1 { effort.rounds / 10 } else { 0 } }
  var best = unswapped
  for sketch in sketches {
    mended = mend(network, sketch, effort)
    best.keep_cheaper(improve(network, mended, trial))
  }

  best
}
