import json
import random
import ./depot { Depot }
import ./generated { some_depot, some_mess_room }
import ./given { GivenStep }
import ./given_json { read_cards }
import ./printing { report_text }
import ./samples { drives_alone, given_card, hourly, network_eating_at, network_of, written_drive }

fn around(trams: [Str], cards: [GivenCard]) -> Report {
  plan_around(network_of(trams), cards, Effort { rounds: 20 })
}

test "a kept duty gets no more work, and its drives aren't joined" {
  drives = ["0: 05:00 Depot, 06:00 North", "0: 06:00 North, 07:00 North"]
  report = around([hourly(5, 8)], [given_card(4, drives.reversed())])
  expect report.cards.map(card => (drives_alone(card), card.kept else panic("it's marked")))
    == [(given_card(4, drives), true), (given_card(5, ["0: 07:00 North, 08:00 Depot"]), false)]
}

test "a new duty doesn't drive through a kept one" {
  report = around([hourly(5, 8)], [given_card(1, ["0: 06:00 North, 07:00 North"])])
  expect drives_alone(report.cards[1])
    == given_card(2, ["0: 05:00 Depot, 06:00 North", "0: 07:00 North, 08:00 Depot"])
}

test "the earliest drive that's not in the timetable is named" {
  drives = [
    "8: 09:00 Depot, 10:00 Depot",
    "9: 07:00 Depot, 08:00 Depot",
    "0: 05:00 Depot, 06:00 Depot",
  ]
  report = around([hourly(5, 6)], [given_card(3, drives)])
  expect report.dropped
    == [DroppedDuty { number: 3, reason: :not_in_timetable, drive: written_drive(drives[1]) }]
  expect report.cards.map(card => card.number) == [4]
}

test "the lowest-numbered duty that has some of a card's work is named" {
  report = around(
    [hourly(5, 9)],
    [
      given_card(9, ["0: 05:00 Depot, 09:00 Depot"]),
      given_card(3, ["0: 05:00 Depot, 06:00 North"]),
      given_card(2, ["0: 06:00 North, 07:00 North"]),
      given_card(4, ["0: 07:00 North, 08:00 North"]),
    ],
  )

  expect report.dropped == [DroppedDuty { number: 9, reason: :already_driven, other_duty: 2 }]
  expect report.cards.map(card => card.number) == [2, 3, 4, 10]
}

test "the greatest number is only refused if a new duty would have to follow it" {
  (last, drives) = (Int.max_value(), ["0: 05:00 Depot, 06:00 North"])
  expect around(["05:00 Depot, 06:00 North"], [given_card(last, drives)]).cards[0].number == last
  expect around([hourly(5, 7)], [given_card(last - 1, drives)]).cards[1].number == last
  expect around([hourly(5, 7)], [given_card(last, drives)]) fails GivenProblem.no_numbers_left(_)
}

test "a card with no time to reach the mess room is only dropped if it needs the meal" {
  trams = ["05:00 Depot, 08:00 North", "08:45 North, 09:45 Depot, 10:00 Depot"]
  network = network_eating_at("South", trams)
  short = given_card(1, ["0: 05:00 Depot, 08:00 North", "1: 08:45 North, 09:45 Depot"])
  kept = plan_around(network, [short], Effort {}).cards[0]
  expect kept.kept == true and kept.steps[2].activity is :wait and kept.paid_minutes == 300

  long = given_card(1, ["0: 05:00 Depot, 08:00 North", "1: 08:45 North, 10:00 Depot"])
  expect around(trams, [long]).dropped == []
  expect plan_around(network, [long], Effort {}).dropped
    == [DroppedDuty { number: 1, reason: :too_much_driving }]
}

test "with no cards, the day is planned as usual" (seed: Int) {
  network = Network(some_depot(seed))
  effort = Effort { rounds: 1, seed }
  usual = report_of(network, plan(network, effort))
  expect plan_around(network, [], effort) == Report {
    cards: usual.cards.map(card => Card { ..card, kept: false, changed: false }),
    dropped: [],
    uncovered: usual.uncovered,
  }
}

test "a roster that's given back is kept whole" (seed: Int, rounds: u8, other_seed: Int) {
  network = Network(some_depot(seed, has_mess_room: each(false, true)))
  first = report_of(network, plan(network, Effort { rounds: seed.floor_mod(3), seed }))
  effort = Effort { rounds: rounds % 3, seed: other_seed }
  again = plan_around(network, first.cards.map(card => card.as_given()), effort)
  expect again.dropped == []
  expect again.cards[..first.cards.size]
    == first.cards.map(card => Card { ..card, kept: true, changed: false })
}

// Changes one thing that a card's other steps depend on, or else nothing.
fn with_some_change(take depot: Depot, seed: Int) -> Depot {
  var rng = random.new(~seed)
  match rng.below(6) {
    0 => depot.walks[rng.below(depot.walks.size)].minutes = rng.below(30)
    1 => depot.terms.sign_on = rng.below(20)
    2 => depot.terms.sign_off = rng.below(20)
    3 => depot.terms.min_meal = rng.between(1, 60)
    4 => depot.mess_room = some_mess_room(rng.below(3))
    else => depot.terms.min_paid = rng.below(300)
  }

  depot
}

test "a printed card that's kept is marked as changed exactly when its steps differ" {
  var marked = 0, unmarked = 0
  for seed in 0..300 {
    depot = some_depot(seed)
    first = report_of(Network(depot), plan(Network(depot), Effort { rounds: 0 }))
    given = first.cards.map(card => card.as_given())
    expect read_cards(json.encode(first)) == given

    report = plan_around(Network(with_some_change(depot, seed)), given, Effort { rounds: 0 })
    headings =
      report_text(report).lines().filter(line => line.starts_with("Duty ")).map(line => Text(line))
    for at, card in report.cards {
      differs = card.kept == true and card.steps != first.cards[card.number - 1].steps
      expect headings[at].ends_with(" (kept, changed)") == differs
      if differs { marked += 1 } else { unmarked += 1 }
    }
  }

  expect marked >= 100 and unmarked >= 100
}

test "a card is changed if any step is missing, extra, out of place or lacks a detail" {
  trams = ["05:00 North, 06:00 Depot"]
  var card = around(trams, []).cards[0].as_given()
  expect around(trams, [card]).cards[0].changed == false

  match each(0..8) {
    0 => card.steps.truncate(3)
    1 => card.steps.push(GivenStep { activity: :wait })
    2 => card.steps.swap(1, 2)
    3 => card.steps[1].activity = :wait
    4 => card.steps[1].start = none
    5 => card.steps[1].from = none
    6 => card.steps[1].end = none
    else => card.steps[1].to = none
  }

  report = around(trams, [card])
  expect report.cards[0].kept == true and report.cards[0].changed == true

  card.steps.retain(step => step.activity is :drive)
  expect around(trams, [card]).cards[0].changed == false
}

test "a card's drives decide what's kept, and its steps only whether it has changed" {
  trams = ["06:00 Depot, 09:00 North, 12:00 Depot"]
  [first, second] = around(trams, []).cards else panic("the tram takes two drivers")
  report = around(trams, [GivenCard { ..first.as_given(), drives: second.as_given().drives }])
  expect report.dropped == []
  expect report.cards.map(drives_alone) == [
    given_card(1, ["0: 09:00 North, 12:00 Depot"]),
    given_card(2, ["0: 06:00 Depot, 09:00 North"]),
  ]

  expect report.cards[0].kept == true and report.cards[0].changed == true
  expect report.cards[1].kept == false
}
