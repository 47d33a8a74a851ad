// The terms and lemmas that carry each card's verdict over to the whole report.
part of keeping

spec fn are_ready(cards: [GivenCard]) -> Bool {
  every later, card in cards {
    card.is_sound() and every earlier in 0..later { cards[earlier].number < card.number }
  }
}

spec fn has_same_work(card: Card, other: Card) -> Bool {
  card.steps == other.steps
    and card.paid_minutes == other.paid_minutes
    and card.driving_minutes == other.driving_minutes
}

spec fn are_legs_of(network: Network, legs: [Piece], pieces: [Piece]) -> Bool {
  (every leg in legs { network.legs.has(leg) })
    and every minute: TramMinute { times_covered(legs, minute) == times_covered(pieces, minute) }
}

spec fn Judged.driver_at(self, network: Network, minute: TramMinute) -> Int? {
  opaque

  at = try network.legs.find_where(leg => leg.covers(minute))
  @drivers.get(network.legs[at])
}

proof fn driver_is_that_of_leg(network: Network, judged: Judged, leg: Piece, minute: TramMinute) {
  require network.legs.has(leg), leg.covers(minute)

  claim judged.driver_at(network, minute) == judged.drivers.get(leg)
}

// Says whether the kept cards are true, and each drives just the minutes that `drivers` gives it.
spec fn Judged.knows_drivers(self, network: Network) -> Bool {
  (every card in @kept { card.kept == true and is_true_card(network.depot, card) })
    and every minute: TramMinute { @knows_driver_at(network, minute) }
}

spec fn Judged.knows_driver_at(self, network: Network, minute: TramMinute) -> Bool {
  name = network.tram_names.get(minute.tram) else return true
  driver = @driver_at(network, minute)
  @kept.sum(card => times_driven(card.steps, name, minute.time)) == Int(driver is not none)
    and (every card in @kept {
      times_driven(card.steps, name, minute.time) == Int(driver == card.number)
    })
    and (driver is none or any card in @kept { driver == card.number })
}

spec fn Judged.are_free(self, network: Network, pieces: [Piece]) -> Bool {
  every minute: TramMinute {
    times_covered(pieces, minute) == 0 or @driver_at(network, minute) is none
  }
}

proof fn lowest_driver_is_first_to_share(
  network: Network,
  judged: Judged,
  pieces: [Piece],
  legs: [Piece],
  first: Int?,
) {
  require judged.knows_drivers(network),
    are_legs_of(network, legs, pieces),
    all_follow(pieces, network.legs)
  require every leg in legs {
    if judged.drivers.get(leg) is some(number) { first is some(lowest) and lowest <= number }
  }

  require first is none or any leg in legs { judged.drivers.get(leg) == first }

  claim if first is some(number) {
    is_first_to_share(judged.kept, drives_of(network, pieces), number)
  }

  claim if first is none { judged.are_free(network, pieces) }

  prove every minute: TramMinute {
    if times_covered(pieces, minute) > 0 and judged.driver_at(network, minute) is some(number) {
      first is some(lowest) and lowest <= number
    }
  }

  prove every card in judged.kept {
    if shares_a_minute(card, drives_of(network, pieces)) {
      first is some(lowest) and lowest <= card.number
    }
  } by {
    sharing_is_by_minute(network, judged, pieces, card)
  }

  if first is some(number)
      and legs.first_where(leg => judged.drivers.get(leg) == first) is some(leg) {
    spec minute = TramMinute { tram: leg.tram, time: leg.start.time }
    driver_is_that_of_leg(network, judged, leg, minute)
    if judged.kept.first_where(card => card.number == number) is some(card) {
      sharing_is_by_minute(network, judged, pieces, card)
    }
  }
}

proof fn sharing_is_by_minute(network: Network, judged: Judged, pieces: [Piece], card: Card) {
  require judged.knows_drivers(network), judged.kept.has(card), all_follow(pieces, network.legs)

  spec drives = drives_of(network, pieces)

  claim shares_a_minute(card, drives) == any minute: TramMinute {
    times_covered(pieces, minute) > 0 and judged.driver_at(network, minute) == card.number
  }

  prove every at, piece in pieces {
    network.tram_names.get(piece.tram) == drives[at].tram
      and drives[at].start.minutes == piece.start.time
      and drives[at].end.minutes == piece.end.time
  }

  prove every at, piece in pieces {
    every time in piece.start.time..piece.end.time {
      times_covered(pieces, TramMinute { tram: piece.tram, time }) > 0
        and judged.knows_driver_at(network, TramMinute { tram: piece.tram, time })
        and (times_driven(card.steps, drives[at].tram, time) > 0)
          == (judged.driver_at(network, TramMinute { tram: piece.tram, time }) == card.number)
    }
  }
}

proof fn no_minute_is_driven_twice(
  network: Network,
  pieces: [Piece],
  count: Int,
  minute: TramMinute,
) {
  require has_time_to_walk(network, pieces), 0 < count <= pieces.size
  decreases count

  claim times_covered(pieces[..count], minute) <= Int(minute.time < pieces[count - 1].end.time)

  if count > 1 {
    no_minute_is_driven_twice(network, pieces, count - 1, minute)
  }
}

proof fn one_more_driver(
  network: Network,
  before: Judged,
  after: Judged,
  pieces: [Piece],
  legs: [Piece],
  card: Card,
) {
  require before.knows_drivers(network),
    before.are_free(network, pieces),
    after.kept == before.kept + [card]
  require pieces.size > 0, has_time_to_walk(network, pieces), are_legs_of(network, legs, pieces)
  require card.kept == true,
    is_true_card(network.depot, card),
    show_driving_of(network, card.steps, pieces)
  require every earlier in before.kept { earlier.number < card.number }
  require every leg: Piece {
    after.drivers.get(leg) == if legs.has(leg) { card.number } else { before.drivers.get(leg) }
  }

  claim after.knows_drivers(network)

  prove every minute: TramMinute { after.knows_driver_at(network, minute) } by {
    no_minute_is_driven_twice(network, pieces, pieces.size, minute)
    prove after.driver_at(network, minute)
        == if times_covered(legs, minute) > 0 {
          card.number
        } else {
          before.driver_at(network, minute)
        } by {
      if legs.first_where(leg => leg.covers(minute)) is some(leg) {
        driver_is_that_of_leg(network, after, leg, minute)
      }
    }
  }
}

// Says whether this is `before`, with one more card either kept or truly dropped.
spec fn Judged.adds_verdict(self, network: Network, before: Judged, card: GivenCard) -> Bool {
  if @kept.size > before.kept.size {
    last = @kept[@kept.size - 1]
    return @kept == before.kept + [last]
      and @dropped == before.dropped
      and comes_back_as(card, last)
  }

  duty = @dropped.last() else return false
  @kept == before.kept
    and @dropped == before.dropped + [duty]
    and duty.number == card.number
    and is_true_drop(network.depot, card.drives_in_order(), @kept, duty)
}

spec fn Judged.accounts_for(self, network: Network, cards: [GivenCard]) -> Bool {
  is_kept_or_dropped(cards, @kept, @dropped)
    and (every card in @kept {
      any given in cards { comes_back_as(given, card) }
    })
    and are_true_drops(network.depot, cards, @kept, @dropped)
    and (every at in 1..@kept.size { @kept[at - 1].number < @kept[at].number })
    and every at in 1..@dropped.size { @dropped[at - 1].number < @dropped[at].number }
}

proof fn later_cards_change_no_drop(
  network: Network,
  given: [GivenCard],
  cards: [Card],
  later: [Card],
  dropped: [DroppedDuty],
) {
  require are_true_drops(network.depot, given, cards, dropped)
  require every card in later {
    every old_card in given { old_card.number < card.number }
  }

  claim are_true_drops(network.depot, given, cards + later, dropped)
}

proof fn one_more_verdict(
  network: Network,
  done: [GivenCard],
  card: GivenCard,
  before: Judged,
  after: Judged,
) {
  require before.accounts_for(network, done), after.adds_verdict(network, before, card)
  require every earlier in done { earlier.number < card.number }

  claim after.accounts_for(network, done + [card])
}

proof fn new_cards_change_no_verdict(
  network: Network,
  given: [GivenCard],
  cards: [GivenCard],
  judged: Judged,
  new_cards: [Card],
  report: Report,
) {
  require is_permutation(cards, given), are_ready(cards), judged.accounts_for(network, cards)
  require report.cards == judged.kept + new_cards, report.dropped == judged.dropped
  require highest_number(given) == (cards.last()?.number else 0)
  require every at, card in new_cards {
    card.kept == false and card.changed == false and card.number == highest_number(given) + at + 1
  }

  claim accounts_for_each_card(network.depot, given, report)

  prove every card in cards { given.has(card) and card.number <= highest_number(given) }

  later_cards_change_no_drop(network, cards, judged.kept, new_cards, judged.dropped)
}

proof fn each_minute_is_kept_or_planned(
  network: Network,
  rest: Network,
  judged: Judged,
  planned: Report,
  new_cards: [Card],
  report: Report,
) {
  require network.has_every_leg(), judged.knows_drivers(network)
  require rest.legs == network.legs.filter(leg => not judged.drivers.has(leg))
  require every minute: TramMinute {
    if network.tram_names.get(minute.tram) is some(name) {
      times_shown(planned, name, minute.time) == times_covered(rest.legs, minute)
    }
  }

  require report.cards == judged.kept + new_cards, report.uncovered == planned.uncovered
  require new_cards.size == planned.cards.size,
    every at, card in new_cards { card.steps == planned.cards[at].steps }

  claim lists_each_minute_once(network.depot, report)

  prove every number, tram in network.depot.trams {
    every time: Int {
      times_shown(report, tram.name, time)
        == times_covered(network.legs, TramMinute { tram: number, time })
    }
  } by {
    spec minute = TramMinute { tram: number, time }
    prove network.tram_names.get(number) == tram.name
    prove judged.knows_driver_at(network, minute)
    prove every count in 0..=new_cards.size {
      new_cards[..count].sum(card => times_driven(card.steps, tram.name, time))
        == planned.cards[..count].sum(card => times_driven(card.steps, tram.name, time))
    }

    leg_is_kept_or_left(network, judged, rest.legs, minute)
  }
}

proof fn leg_is_kept_or_left(network: Network, judged: Judged, left: [Piece], minute: TramMinute) {
  require network.has_every_leg(), left == network.legs.filter(leg => not judged.drivers.has(leg))

  claim times_covered(left, minute) + Int(judged.driver_at(network, minute) is not none)
    == times_covered(network.legs, minute)
}
