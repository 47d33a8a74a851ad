// The first stage of planning: cutting each tram's day into pieces.
import ./depot { Terms }
import ./legal { is_legal }
import ./network { Network }
import ./pieces { Piece, TramMinute, all_follow, push_joined, times_covered }

// The best way to cut the legs from some position on.
type Cutting {
  first_cut: Size,
  // The minutes in pieces that wouldn't be a legal duty by themselves.
  awkward: Int,
  // The sum of the squares of how far each piece is from the ideal length.
  misfit: Int,
}

// Groups legs into pieces of about half a duty, so that they can be paired. Where it can be, each
// piece is also a legal duty by itself, in case it finds no partner.
pub fn cut(network: Network, legs: [Piece]) -> List<Piece> {
  claim every minute: TramMinute { times_covered(result, minute) == times_covered(legs, minute) }
  claim if all_follow(legs, network.legs) { all_follow(result, network.legs) }

  cuttings = best_cuttings(network, legs)
  var pieces = List<Piece>(), next_cut = 0
  for at, leg in legs {
    if at == next_cut {
      pieces.push(leg)
      next_cut = cuttings[at].first_cut
    } else {
      push_joined(edit pieces, leg)
    }
  }

  pieces
}

// Works back from the last leg, so that the best cutting of what follows a piece is already known.
fn best_cuttings(network: Network, legs: [Piece]) -> List<Cutting> {
  ideal = ideal_length(network.terms)
  var cuttings = List.filled(legs.size + 1, Cutting { first_cut: legs.size, awkward: 0, misfit: 0 })
  for first in reverse 0..legs.size {
    var best = Cutting { ..cuttings[first + 1], first_cut: first + 1 }
    best.awkward += legs[first].minutes()
    for last in first..legs.size {
      if last > first and not legs[last - 1].runs_into(legs[last]) { break }
      piece = Piece { ..legs[first], end: legs[last].end }
      if piece.minutes() > network.terms.max_continuous_driving { break }
      if not is_legal(network, [piece]) { continue }

      rest = cuttings[last + 1]
      misfit = rest.misfit + (piece.minutes() - ideal).pow(2)
      if (rest.awkward, misfit) < (best.awkward, best.misfit) {
        best = Cutting { first_cut: last + 1, awkward: rest.awkward, misfit }
      }
    }

    cuttings[first] = best
  }

  cuttings
}

fn ideal_length(terms: Terms) -> Int {
  half_duty = (terms.max_span - terms.sign_on - terms.min_meal - terms.sign_off) / 2
  min(half_duty, min(terms.max_continuous_driving, terms.max_without_meal))
}
