// Drafts of duties, and how the work of those that aren't legal is broken up or gathered again.
import ./legal { is_legal, keeps_rules }
import ./network { Network }
import ./pieces { Piece, TramMinute, all_follow, joined, legs_in, times_covered }

// The pieces that are meant for one driver. A draft that's still not legal when planning ends
// becomes uncovered work.
pub type Draft = List<Piece>

pub spec fn times_drafted(drafts: [Draft], minute: TramMinute) -> Int {
  drafts.sum(draft => times_covered(draft, minute))
}

pub spec fn drafts_follow(drafts: [Draft], legs: [Piece]) -> Bool {
  every draft in drafts { all_follow(draft, legs) }
}

// Says whether `after` shares out the same work as `before`, and is cut only where legs meet.
pub spec fn is_regrouping(before: [Draft], after: [Draft], legs: [Piece]) -> Bool {
  (every minute: TramMinute {
    times_drafted(after, minute) == times_drafted(before, minute)
  }) and (drafts_follow(after, legs) or not drafts_follow(before, legs))
}

// Says whether each draft is either a legal duty or a single leg.
pub spec fn are_broken_up(network: Network, drafts: [Draft]) -> Bool {
  every draft in drafts {
    keeps_rules(network, draft) or (draft.size == 1 and network.legs.has(draft[0]))
  }
}

// Breaks each draft that isn't legal into legal duties and single legs. Otherwise a leg that one
// driver could work would be left uncovered along with its neighbours.
pub fn break_up_illegal(network: Network, drafts: [Draft]) -> List<Draft> {
  claim is_regrouping(drafts, result, network.legs)
  claim if drafts_follow(drafts, network.legs) { are_broken_up(network, result) }

  var broken = List<Draft>()
  for at, draft in drafts {
    invariant is_regrouping(drafts[..at], broken, network.legs)

    if is_legal(network, draft) {
      broken.push(draft)
    } else {
      broken.append(broken_up(network, draft))
    }
  }

  broken
}

// A driver takes one leg after another, for as long as that's a legal duty.
fn broken_up(network: Network, draft: [Piece]) -> List<Draft> {
  claim every minute: TramMinute {
    times_drafted(result, minute) == times_covered(draft, minute)
  }

  claim if all_follow(draft, network.legs) {
    drafts_follow(result, network.legs) and are_broken_up(network, result)
  }

  legs = legs_in(network.legs, draft)
  var drafts = List<Draft>()
  for at, leg in legs {
    invariant every minute: TramMinute {
      times_drafted(drafts, minute) == times_covered(legs[..at], minute)
    }

    push_leg(network, edit drafts, leg)
  }

  drafts
}

fn push_leg(network: Network, edit drafts: List<Draft>, leg: Piece) {
  claim every minute: TramMinute {
    times_drafted(drafts, minute) == times_drafted(old drafts, minute) + Int(leg.covers(minute))
  }

  claim if drafts_follow(old drafts, network.legs) and leg.follows(network.legs) {
    drafts_follow(drafts, network.legs)
  }

  claim if are_broken_up(network, old drafts) and network.legs.has(leg) {
    are_broken_up(network, drafts)
  }

  if drafts.last() is some(last) {
    longer = joined(last, [leg])
    if is_legal(network, longer) {
      drafts[drafts.size - 1] = longer
      return
    }
  }

  drafts.push([leg])
}

fn one_draft_each(pieces: [Piece]) -> List<Draft> {
  claim every minute: TramMinute {
    times_drafted(result, minute) == times_covered(pieces, minute)
  }

  claim every draft in result { draft.size == 1 and pieces.has(draft[0]) }

  var drafts = List<Draft>()
  for piece in pieces { drafts.push([piece]) }
  drafts
}

// Makes one draft of each unbroken stretch of a tram that no legal draft has.
pub fn gather_illegal(network: Network, drafts: [Draft]) -> List<Draft> {
  claim is_regrouping(drafts, result, network.legs)

  var legal = List<Draft>(), left = List<Piece>()
  for at, draft in drafts {
    invariant every minute: TramMinute {
      times_drafted(legal, minute) + times_covered(left, minute)
        == times_drafted(drafts[..at], minute)
    }

    invariant if drafts_follow(drafts, network.legs) {
      drafts_follow(legal, network.legs) and all_follow(left, network.legs)
    }

    if is_legal(network, draft) { legal.push(draft) } else { left.extend(draft) }
  }

  left.sort_by(piece => (piece.tram, piece.start.time))
  legal + one_draft_each(joined([], left))
}
