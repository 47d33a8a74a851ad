// The first stage of planning: cutting each tram's day into pieces.
import ./depot { Terms }
import ./legal { overrun }
import ./network { Network }
import ./pieces { Piece, TramMinute, all_follow, push_joined, times_covered }

// What to keep small about the pieces that wouldn't be a legal duty by themselves. The least
// `length` leaves the most work that's easy to share out. But where relief stops are far away, it
// strands drivers at them, and the least `overrun` gives longer pieces that need far less help.
pub type Awkwardness = length | overrun

fn Awkwardness.of_piece(self, network: Network, piece: Piece) -> Int {
  minutes = overrun(network, [piece])
  match self {
    :length => if minutes > 0 { piece.minutes() } else { 0 }
    :overrun => minutes
  }
}

// The best way to cut the legs from some position on.
type Cutting {
  first_cut: Size,
  // The sum of the pieces' awkwardness.
  awkward: Int,
  // The sum of the squares of how far each piece is from the ideal length.
  misfit: Int,
}

// Groups legs into pieces of about half a duty, so that they can be paired. Where it can be, each
// piece is also a legal duty by itself, in case it finds no partner.
pub fn cut(network: Network, legs: [Piece], measure: Awkwardness) -> List<Piece> {
  claim every minute: TramMinute { times_covered(result, minute) == times_covered(legs, minute) }
  claim if all_follow(legs, network.legs) { all_follow(result, network.legs) }

  cuttings = best_cuttings(network, legs, measure)
  var pieces = List<Piece>(), next_cut = 0
  for at, leg in legs {
    if at == next_cut {
      pieces.push(leg)
      next_cut = cuttings[at].first_cut
    } else {
      push_joined(edit pieces, leg)
    }
  }

  pieces
}

// Works back from the last leg, so that the best cutting of what follows a piece is already known.
fn best_cuttings(network: Network, legs: [Piece], measure: Awkwardness) -> List<Cutting> {
  ideal = ideal_length(network.terms)
  var cuttings = List.filled(legs.size + 1, Cutting { first_cut: legs.size, awkward: 0, misfit: 0 })
  for first in reverse 0..legs.size {
    var best = Cutting { first_cut: first + 1, awkward: Int.max_value(), misfit: 0 }
    for last in first..legs.size {
      if last > first and not legs[last - 1].runs_into(legs[last]) { break }
      piece = Piece { ..legs[first], end: legs[last].end }
      if last > first and piece.minutes() > network.terms.max_continuous_driving { break }

      rest = cuttings[last + 1]
      awkward = rest.awkward + measure.of_piece(network, piece)
      misfit = rest.misfit + (piece.minutes() - ideal).pow(2)
      if (awkward, misfit) < (best.awkward, best.misfit) {
        best = Cutting { first_cut: last + 1, awkward, misfit }
      }
    }

    cuttings[first] = best
  }

  cuttings
}

fn ideal_length(terms: Terms) -> Int {
  half_duty = (terms.max_span - terms.sign_on - terms.min_meal - terms.sign_off) / 2
  min(half_duty, min(terms.max_continuous_driving, terms.max_without_meal))
}
