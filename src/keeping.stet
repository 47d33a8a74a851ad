// Keeping the duties that drivers already have, and planning the rest of the day around them.
import ./cards { Card, DroppedDuty, Report, card_of, report_of }
import ./given { GivenCard, GivenProblem, checked_in_order }
import ./judging { broken_rule, piece_of }
import ./network { Network }
import ./pay { paid_minutes }
import ./pieces { Piece, legs_of }
import ./roster { Duty, plan }
import ./swapping { Effort }

pub fn plan_around(network: Network, given: [GivenCard], effort: Effort) -> Report {
  cards = checked_in_order(given)
  var judged = Judged {}
  for card in cards { judged.add(network, card) }

  // The planner is only shown the work that's left, so it can't touch a kept duty.
  rest = network.without(judged.drivers)
  planned = report_of(rest, plan(rest, effort))
  Report {
    cards: judged.kept + numbered_after(cards.last()?.number else 0, planned.cards),
    dropped: judged.dropped,
    uncovered: planned.uncovered,
  }
}

fn numbered_after(highest: Int, cards: [Card]) -> List<Card> {
  if highest > Int.max_value() - cards.size { fail GivenProblem.no_numbers_left(highest) }
  List.filled_by(cards.size, at => Card { ..cards[at], number: highest + at + 1, kept: false })
}

// The cards that have been judged so far.
type Judged {
  kept: List<Card> = [],
  dropped: List<DroppedDuty> = [],
  // For each leg that's on a kept card, that card's number.
  drivers: Map<Piece, Int> = Map(),
}

fn Judged.add(edit self, network: Network, card: GivenCard) {
  number = card.number
  var pieces = List<Piece>()
  for drive in card.drives.sorted_by(drive => drive.start.minutes) {
    pieces.push(piece_of(network, drive)
      else return @dropped.push(DroppedDuty { number, reason: :not_in_timetable, drive }))
  }

  if broken_rule(network, pieces) is some(reason) {
    return @dropped.push(DroppedDuty { number, reason })
  }

  legs = pieces.flat_map(piece => legs_of(network.legs, piece))
  if legs.filter_map(leg => @drivers.get(leg)).min() is some(other_duty) {
    return @dropped.push(DroppedDuty { number, reason: :already_driven, other_duty })
  }

  for leg in legs { @drivers[leg] = number }
  duty = Duty { pieces, paid_minutes: paid_minutes(network, pieces) }
  @kept.push(Card { ..card_of(network, duty, number), kept: true })
}
