// The second stage of planning: joining pieces into duties.
import ./drafts { Draft, drafts_follow, times_drafted }
import ./legal { is_legal }
import ./network { Network }
import ./pieces { Piece, TramMinute, all_follow, push_joined, times_covered }

// Goes through the day, and gives each piece to a driver who can take it, or else to a new one.
pub fn join(network: Network, pieces: [Piece]) -> List<Draft> {
  claim every minute: TramMinute {
    times_drafted(result, minute) == times_covered(pieces, minute)
  }

  claim if all_follow(pieces, network.legs) { drafts_follow(result, network.legs) }

  in_order = pieces.sorted_by(piece => piece.start.time)
  var drafts = List<Draft>()
  for at, piece in in_order {
    invariant every minute: TramMinute {
      times_drafted(drafts, minute) == times_covered(in_order[..at], minute)
    }

    if find_taker(network, drafts, piece) is some(taker) {
      push_joined(edit drafts[taker], piece)
    } else {
      drafts.push([piece])
    }
  }

  drafts
}

// Of the drafts that would be legal with the piece added, finds the one with the shortest wait.
fn find_taker(network: Network, drafts: [Draft], piece: Piece) -> Size? {
  var taker: Size? = none, shortest_wait: Int = network.terms.max_span
  for at, draft in drafts {
    wait = piece.start.time - draft[draft.size - 1].end.time
    if 0 <= wait < shortest_wait and is_legal(network, draft + [piece]) {
      (taker, shortest_wait) = (at, wait)
    }
  }

  taker
}
