// Planning a day's duties.
import ./cutting { cut }
import ./joining { Draft, join }
import ./legal { has_relief_ends, is_legal, keeps_rules }
import ./network { Network }
import ./pay { paid_minutes }
import ./pieces { Piece }
import ./swapping { Effort, improve }

// Duties are in order of signing on, and uncovered work is by tram and then by time.
pub data Roster { duties: List<Duty>, uncovered: List<Uncovered> }

pub data Duty { pieces: List<Piece>, paid_minutes: Int }
pub data Uncovered { piece: Piece, reason: Reason }

pub table Reason | explanation: Str {
  no_relief_stop | "it starts or ends where drivers can't change"
  too_long       | "it runs too long between relief stops for one driver"
  no_duty_found  | "no duty was found with time to get to it and back"
}

pub fn plan(network: Network, effort: Effort = Effort {}) -> Roster {
  claim every duty in result.duties { keeps_rules(network, duty.pieces) }

  var roster = Roster { duties: [], uncovered: [] }, workable = List<Piece>()
  for leg in network.legs {
    if why_impossible(network, leg) is some(reason) {
      roster.uncovered.push(Uncovered { piece: leg, reason })
    } else {
      workable.push(leg)
    }
  }

  drafts = improve(network, join(network, cut(network, workable)), effort)
  for draft in drafts { roster.add(network, draft) }
  roster.duties.sort_by(duty => legal.sign_on_time(network, duty.pieces[0]))
  roster.uncovered.sort_by(work => (work.piece.tram, work.piece.start.time))
  roster
}

// Says why no duty at all could include this leg, if that's plain from the leg alone.
fn why_impossible(network: Network, leg: Piece) -> Reason? {
  if not has_relief_ends(network, leg) { return :no_relief_stop }
  terms = network.terms
  longest = min(terms.max_continuous_driving, min(terms.max_without_meal, terms.max_span))
  if leg.minutes() > longest { :too_long } else { none }
}

fn Roster.add(edit self, network: Network, draft: Draft) {
  if is_legal(network, draft) {
    @duties.push(Duty { pieces: draft, paid_minutes: paid_minutes(network, draft) })
  } else {
    @uncovered.append(draft.map(piece => Uncovered { piece, reason: :no_duty_found }))
  }
}
