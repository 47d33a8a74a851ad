// Keeping the duties that drivers already have, and planning the rest of the day around them.
import ./cards { Card, DroppedDuty, Report, UncoveredWork, card_of, report_of, show_driving_of }
import ./given { GivenCard }
import ./given_checks { GivenProblem, are_sound, checked_in_order }
import ./judging { broken_rule, drives_of, piece_of }
import ./keep_promises {
  accounts_for_each_card, are_true_drops, comes_back_as, fits_timetable, has_changed,
  highest_number, is_first_to_share, is_kept_or_dropped, is_true_drop, shares_a_minute,
}
import ./legal { has_time_to_walk, keeps_rules }
import ./network { Network }
import ./pay { paid_minutes }
import ./pieces { Piece, TramMinute, all_follow, legs_in, times_covered }
import ./promises {
  drives_on, has_true_entries, is_true_card, lists_each_minute_once, times_driven, times_shown,
}
import ./roster { Duty, plan }
import ./swapping { Effort }

part proofs/keeping

pub fn plan_around(network: Network, given: [GivenCard], effort: Effort) -> Report {
  proved require network.has_every_leg()

  claim are_sound(given) or fails
  claim if are_sound(given) and every card in given { card.number <= 1 << 62 } { succeeds }
  claim if succeeds { has_true_entries(network.depot, result) }
  claim if succeeds { lists_each_minute_once(network.depot, result) }
  claim if succeeds { accounts_for_each_card(network.depot, given, result) }

  cards = checked_in_order(given)
  judged = judge(network, cards)

  // The planner is only shown the work that's left, so it can't touch a kept duty.
  rest = network.without(judged.drivers)
  planned = report_of(rest, plan(rest, effort))
  new_cards = numbered_after(cards.last()?.number else 0, planned.cards)
  report = judged.report_with(new_cards, planned.uncovered)
  proof new_cards_change_no_verdict(network, given, cards, judged, new_cards, report)
  proof each_minute_is_kept_or_planned(network, rest, judged, planned, new_cards, report)
  report
}

fn numbered_after(highest: Int, cards: [Card]) -> List<Card> {
  claim succeeds == (highest + cards.size <= Int.max_value())
  claim if succeeds {
    result.size == cards.size and every at, card in result {
      card.number == highest + at + 1
        and card.kept == false
        and card.changed == false
        and has_same_work(card, cards[at])
    }
  }

  if highest > Int.max_value() - cards.size { fail GivenProblem.no_numbers_left(highest) }
  List.filled_by(cards.size, at => Card {
    ..cards[at],
    number: highest + at + 1,
    kept: false,
    changed: false,
  })
}

// The cards that have been judged so far.
type Judged {
  kept: List<Card> = [],
  dropped: List<DroppedDuty> = [],
  // For each leg that's on a kept card, that card's number.
  drivers: Map<Piece, Int> = Map(),
}

fn Judged.report_with(self, new_cards: [Card], uncovered: [UncoveredWork]) -> Report {
  Report { cards: @kept + new_cards, dropped: @dropped, uncovered }
}

fn judge(network: Network, cards: [GivenCard]) -> Judged {
  proved require network.has_every_leg(), are_ready(cards)

  claim result.knows_drivers(network) and result.accounts_for(network, cards)

  var judged = Judged {}
  for at, card in cards {
    invariant judged.knows_drivers(network) and judged.accounts_for(network, cards[..at])

    spec before = judged
    judged.add(network, card)
    proof one_more_verdict(network, cards[..at], card, before, judged)
  }

  judged
}

fn Judged.add(edit self, network: Network, card: GivenCard) {
  proved require network.has_every_leg(), card.is_sound(), @knows_drivers(network)
  proved require every earlier in @kept { earlier.number < card.number }

  claim @knows_drivers(network) and @adds_verdict(network, old self, card)

  number = card.number
  drives = card.drives_in_order()
  var pieces = List<Piece>()
  for at, drive in drives {
    invariant drives_of(network, pieces) == drives[..at]
    invariant every earlier in 0..at { fits_timetable(network.depot, drives[earlier]) }

    piece = piece_of(network, drive)
      else return @dropped.push(DroppedDuty { number, reason: :not_in_timetable, drive })

    pieces.push(piece)
  }

  if broken_rule(network, pieces) is some(reason) {
    @dropped.push(DroppedDuty { number, reason })
  } else if @first_driver(network, pieces) is some(other_duty) {
    @dropped.push(DroppedDuty { number, reason: :already_driven, other_duty })
  } else {
    @keep(network, card, pieces)
  }
}

// Finds the lowest-numbered kept duty that has any of this work.
fn Judged.first_driver(self, network: Network, pieces: [Piece]) -> Int? {
  proved require @knows_drivers(network), all_follow(pieces, network.legs)

  claim if result is some(number) { is_first_to_share(@kept, drives_of(network, pieces), number) }
  claim if result is none { @are_free(network, pieces) }

  legs = legs_in(network.legs, pieces)
  first = legs.filter_map(leg => @drivers.get(leg)).min()
  proof lowest_driver_is_first_to_share(network, self, pieces, legs, first)
  first
}

fn Judged.keep(edit self, network: Network, given: GivenCard, pieces: [Piece]) {
  proved require keeps_rules(network, pieces), all_follow(pieces, network.legs)
  proved require @knows_drivers(network), @are_free(network, pieces)
  proved require every earlier in @kept { earlier.number < given.number }

  claim @knows_drivers(network) and @dropped == old @dropped
  claim @kept.last() is some(card)
    and @kept == old @kept + [card]
    and card.number == given.number
    and card.kept == true
    and card.changed == has_changed(given, card.steps)
    and drives_on(card.steps) == drives_of(network, pieces)

  spec before = self
  number = given.number
  legs = legs_in(network.legs, pieces)
  for at, leg in legs {
    invariant every other: Piece {
      @drivers.get(other) == if legs[..at].has(other) { number } else { before.drivers.get(other) }
    }

    @drivers[leg] = number
  }

  duty = Duty { pieces, paid_minutes: paid_minutes(network, pieces) }
  fresh = card_of(network, duty, number)
  changed = given.differs_from(fresh.steps)
  @kept.push(Card { ..fresh, kept: true, changed })
  proof one_more_driver(network, before, self, pieces, legs, @kept[before.kept.size])
}
