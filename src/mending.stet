// The third stage of planning: swapping pieces until illegal drafts are legal.
import ./candidate { Candidate }
import ./drafts { Draft, is_regrouping }
import ./legal { is_legal, overrun }
import ./network { Network }
import ./pieces { Piece }
import ./swapping { Effort, Search, temperature_in }

// These and `illegal_weight` are in minutes of overrun, and were tuned on made-up days with far
// relief stops.
const first_temperature = 0.3
const last_temperature = 150.0

// Looks for duties that take several swaps to put together, which `improve` can't, since it sees no
// gain until the last of them. It starts cold, to disturb little where a small change will do, and
// only heats up while some work is still uncovered.
pub fn mend(network: Network, sketch: [Draft], effort: Effort) -> Candidate {
  claim result.is_made_from(network, sketch)

  // Tight terms can leave hundreds of illegal drafts for each tram, which mustn't take any longer.
  needy = min(illegal_positions(network, sketch).size, network.tram_names.size)
  var search = Search(network, sketch, effort.seed)
  var best = Candidate(network, sketch)
  for round in 0..effort.rounds {
    invariant is_regrouping(sketch, search.drafts, network.legs)

    if best.cost.uncovered == 0 { break }
    temperature = temperature_in(round, effort, first_temperature, last_temperature)
    mending_round(network, edit search, temperature, needy)
    best.keep_cheaper(Candidate(network, search.drafts))
  }

  best
}

// A round has this many passes, which each try this many swaps for each draft that was illegal at
// the start.
const passes_per_round = 20
const tries_per_pass = 15

// Only an illegal draft starts a swap here, so the rest are left alone unless they can help. A swap
// may pass an overrun on to another draft, so each pass finds the illegal ones afresh.
fn mending_round(network: Network, edit search: Search, temperature: F64, needy: Size) {
  claim is_regrouping(old search.drafts, search.drafts, network.legs)

  for _ in 0..passes_per_round {
    illegal = illegal_positions(network, search.drafts)
    for _ in 0..tries_per_pass * needy {
      one = search.pick_among(illegal) else return
      search.try_swap(network, one, temperature, draft => mending_energy(network, draft))
    }
  }
}

fn illegal_positions(network: Network, drafts: [Draft]) -> List<Size> {
  var positions = List<Size>()
  for at, draft in drafts {
    if not draft.is_empty() and not is_legal(network, draft) { positions.push(at) }
  }

  positions
}

// This extra charge stops one draft's overrun from being shared out among several.
const illegal_weight = 30.0

// While mending, all that counts is how far a draft is from being legal.
fn mending_energy(network: Network, draft: [Piece]) -> F64 {
  minutes = if draft.is_empty() { 0 } else { overrun(network, draft) }
  if minutes == 0 { 0.0 } else { illegal_weight + F64(minutes) }
}
