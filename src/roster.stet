// Planning a day's duties.
import ./bounds { may_allow_a_duty }
import ./cost { Outcome, outcome_of }
import ./depot { Terms }
import ./drafting { draft_duties }
import ./drafts { Draft, are_broken_up, drafts_follow, times_drafted }
import ./legal { changes_at_relief_stops, has_relief_ends, is_legal, keeps_rules }
import ./network { Network }
import ./pay { minutes_owed, minutes_worked, paid_minutes }
import ./pieces { Piece, TramMinute, all_follow, times_covered }
import ./swapping { Effort }

// Duties are in order of signing on, and uncovered work is by tram and then by time.
pub data Roster { duties: List<Duty>, uncovered: List<Uncovered> }

pub data Duty { pieces: List<Piece>, paid_minutes: Int }
pub data Uncovered { piece: Piece, reason: Reason }

pub table Reason | explanation: Str {
  no_relief_stop | "it starts or ends where drivers can't change"
  too_long       | "it runs too long between relief stops for one driver"
  no_duty_found  | "no duty was found with time to get to it and back"
}

pub spec fn Roster.times_listed(self, minute: TramMinute) -> Int {
  @duties.sum(duty => times_covered(duty.pieces, minute))
    + @uncovered.count(work => work.piece.covers(minute))
}

pub spec fn Roster.is_sound(self, network: Network) -> Bool {
  (every duty in @duties { duty.is_sound(network) })
    and every work in @uncovered { work.is_justified(network) }
}

// Uncovered work is one leg, which isn't a legal duty by itself, and its reason is true.
pub spec fn Uncovered.is_justified(self, network: Network) -> Bool {
  network.legs.has(@piece) and not keeps_rules(network, [@piece]) and match @reason {
    :no_relief_stop => not changes_at_relief_stops(network, [@piece])
    :too_long => is_over_a_limit(network.terms, @piece.end.time - @piece.start.time)
    :no_duty_found => true
  }
}

pub spec fn is_over_a_limit(terms: Terms, minutes: Int) -> Bool {
  minutes > terms.max_continuous_driving
    or minutes > terms.max_without_meal
    or minutes > terms.max_span
}

pub spec fn Duty.is_sound(self, network: Network) -> Bool {
  keeps_rules(network, @pieces)
    and all_follow(@pieces, network.legs)
    and @paid_minutes == minutes_owed(network, @pieces)
    and @paid_minutes >= minutes_worked(network, @pieces, @pieces.size)
}

pub spec fn Roster.outcome(self) -> Outcome {
  Outcome {
    uncovered: @uncovered.sum(work => work.piece.end.time - work.piece.start.time),
    duties: @duties.size,
    paid_minutes: @duties.sum(duty => duty.paid_minutes),
    pieces: @duties.sum(duty => duty.pieces.size),
  }
}

pub fn plan(network: Network, effort: Effort = Effort {}) -> Roster {
  claim every minute: TramMinute {
    result.times_listed(minute) == times_covered(network.legs, minute)
  }

  claim result.is_sound(network)

  // This carries what `draft_duties` says of swapping over to the whole roster.
  claim set_aside_impossible(network) returns _
  claim if set_aside_impossible(network) returns (rest, legs) {
    draft_duties(network, legs, effort) returns _
      and if draft_duties(network, legs, effort) returns drafts {
        result.outcome() == rest.outcome().plus(outcome_of(network, drafts))
      }
  }

  var (roster, workable) = set_aside_impossible(network)
  roster.add(network, draft_duties(network, workable, effort))
  roster.sort(network)
  roster
}

// With no rounds, `plan` gives the roster from before any swapping.
pub proof fn swapping_never_makes_the_roster_worse(network: Network, effort: Effort) {
  claim if plan(network, effort) returns swapped {
    if plan(network, Effort { rounds: 0 }) returns unswapped {
      swapped.outcome().is_no_worse_than(unswapped.outcome())
    }
  }
}

// Returns a roster that has only the legs that no duty could include, and the other legs.
fn set_aside_impossible(network: Network) -> (Roster, List<Piece>) {
  claim every minute: TramMinute {
    result.0.times_listed(minute) + times_covered(result.1, minute)
      == times_covered(network.legs, minute)
  }

  claim result.0.is_sound(network) and all_follow(result.1, network.legs)

  may_have_duties = may_allow_a_duty(network)
  var roster = Roster { duties: [], uncovered: [] }, workable = List<Piece>()
  for at, leg in network.legs {
    // Each leg so far is either uncovered or workable.
    invariant every minute: TramMinute {
      roster.times_listed(minute) + times_covered(workable, minute)
        == times_covered(network.legs[..at], minute)
    }

    if why_impossible(network, leg, may_have_duties) is some(reason) {
      roster.uncovered.push(Uncovered { piece: leg, reason })
    } else {
      workable.push(leg)
    }
  }

  (roster, workable)
}

// Gives the plainest reason why no duty at all could include this leg, if that takes no search.
fn why_impossible(network: Network, leg: Piece, may_have_duties: Bool) -> Reason? {
  proved require may_have_duties or not keeps_rules(network, [leg])

  claim if result is some(reason) and network.legs.has(leg) {
    Uncovered { piece: leg, reason }.is_justified(network)
  }

  if not has_relief_ends(network, leg) { return :no_relief_stop }
  terms = network.terms
  longest = min(terms.max_continuous_driving, min(terms.max_without_meal, terms.max_span))
  if leg.minutes() > longest { return :too_long }
  if may_have_duties { none } else { :no_duty_found }
}

fn Roster.add(edit self, network: Network, drafts: [Draft]) {
  spec are_ready = drafts_follow(drafts, network.legs) and are_broken_up(network, drafts)

  claim every minute: TramMinute {
    @times_listed(minute) == (old self).times_listed(minute) + times_drafted(drafts, minute)
  }

  claim if (old self).is_sound(network) and are_ready { @is_sound(network) }
  claim @outcome() == (old self).outcome().plus(outcome_of(network, drafts))

  for at, draft in drafts {
    invariant every minute: TramMinute {
      @times_listed(minute) == (old self).times_listed(minute) + times_drafted(drafts[..at], minute)
    }

    invariant if (old self).is_sound(network) and are_ready { @is_sound(network) }

    invariant @outcome() == (old self).outcome().plus(outcome_of(network, drafts[..at]))

    if is_legal(network, draft) {
      @duties.push(Duty { pieces: draft, paid_minutes: paid_minutes(network, draft) })
    } else {
      @uncovered.append(draft.map(piece => Uncovered { piece, reason: :no_duty_found }))
    }
  }
}

fn Roster.sort(edit self, network: Network) {
  claim every minute: TramMinute { @times_listed(minute) == (old self).times_listed(minute) }
  claim if (old self).is_sound(network) { @is_sound(network) }
  claim @outcome() == (old self).outcome()

  @duties.sort_by(duty => legal.sign_on_time(network, duty.pieces[0]))
  @uncovered.sort_by(work => (work.piece.tram, work.piece.start.time))
}
