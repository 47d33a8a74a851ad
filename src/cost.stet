// How one roster is judged against another.
import ./drafts { Draft }
import ./legal { is_legal, keeps_rules }
import ./network { Network }
import ./pay { minutes_owed, paid_minutes }
import ./pieces { Piece, driving_minutes }

// Costs are compared field by field, in this order. `minutes` is the paid time, plus a charge for
// each piece so that nobody changes trams to save a minute or two.
pub data Cost { uncovered: Int = 0, duties: Int = 0, minutes: Int = 0 }

pub Cost is Ordered

const piece_charge = 10

pub fn total_cost(network: Network, drafts: [Draft]) -> Cost {
  claim result.measures(outcome_of(network, drafts))

  costs = drafts.map(draft => cost_of(network, draft))
  Cost {
    uncovered: costs.sum(cost => cost.uncovered),
    duties: costs.sum(cost => cost.duties),
    minutes: costs.sum(cost => cost.minutes),
  }
}

pub fn cost_of(network: Network, draft: [Piece]) -> Cost {
  claim result.measures(draft_outcome(network, draft))

  if not is_legal(network, draft) {
    return Cost { uncovered: draft.sum(piece => piece.minutes()) }
  }

  Cost { duties: 1, minutes: paid_minutes(network, draft) + piece_charge * draft.size }
}

// What a roster is judged by, for claims. The search's own `Cost` is proved to agree with it.
pub spec data Outcome { uncovered: Int, duties: Int, paid_minutes: Int, pieces: Int }

// Uncovered work comes first, then duties, and then paid time with ten minutes for each piece.
pub spec fn Outcome.is_no_worse_than(self, other: Outcome) -> Bool {
  if @uncovered != other.uncovered { return @uncovered < other.uncovered }
  if @duties != other.duties { return @duties < other.duties }
  @paid_minutes + 10 * @pieces <= other.paid_minutes + 10 * other.pieces
}

pub spec fn Outcome.plus(self, other: Outcome) -> Outcome {
  Outcome {
    uncovered: @uncovered + other.uncovered,
    duties: @duties + other.duties,
    paid_minutes: @paid_minutes + other.paid_minutes,
    pieces: @pieces + other.pieces,
  }
}

pub spec fn outcome_of(network: Network, drafts: [Draft]) -> Outcome {
  Outcome {
    uncovered: drafts.sum(draft => draft_outcome(network, draft).uncovered),
    duties: drafts.sum(draft => draft_outcome(network, draft).duties),
    paid_minutes: drafts.sum(draft => draft_outcome(network, draft).paid_minutes),
    pieces: drafts.sum(draft => draft_outcome(network, draft).pieces),
  }
}

pub spec fn draft_outcome(network: Network, draft: [Piece]) -> Outcome {
  if not keeps_rules(network, draft) {
    return Outcome { uncovered: driving_minutes(draft), duties: 0, paid_minutes: 0, pieces: 0 }
  }

  Outcome {
    uncovered: 0,
    duties: 1,
    paid_minutes: minutes_owed(network, draft),
    pieces: draft.size,
  }
}

pub spec fn Cost.measures(self, outcome: Outcome) -> Bool {
  @uncovered == outcome.uncovered
    and @duties == outcome.duties
    and @minutes == outcome.paid_minutes + piece_charge * outcome.pieces
}
