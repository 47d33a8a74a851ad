// Gives generated cards back to generated depots, and compares each verdict with a slow judge's.
// That one works from the depot's own calls, and uses none of the planner's rules.
import random
import ./audit { audit_report, is_relief, needs_driver, walking_minutes }
import ./cards { DropReason, DroppedDuty }
import ./clock { Time }
import ./depot { Depot, Tram }
import ./generated { some_depot }
import ./given { Drive, GivenCard }
import ./keeping { plan_around }
import ./network { Network }
import ./samples { drives_alone }
import ./swapping { Effort }

fn changing_stop(depot: Depot, tram: Tram, time: Time) -> Text? {
  calls = tram.workings
    .flat_map(calls => calls)
    .filter(call => call.time == time and is_relief(depot, call.stop))
  call = if needs_driver(depot, tram, time.minutes) { try calls.first() } else { try calls.last() }
  call.stop
}

fn is_in_timetable(depot: Depot, drive: Drive) -> Bool {
  tram = depot.trams.first_where(tram => tram.name == drive.tram) else return false
  for minute in drive.start.minutes..drive.end.minutes {
    if not needs_driver(depot, tram, minute) { return false }
  }

  changing_stop(depot, tram, drive.start) == drive.from
    and changing_stop(depot, tram, drive.end) == drive.to
}

fn broken_terms(depot: Depot, drives: [Drive]) -> DropReason? {
  terms = depot.terms
  (first, last) = (drives[0], drives[drives.size - 1])
  signs_on = first.start.minutes - walking_minutes(depot, depot.name, first.from) - terms.sign_on
  signs_off = last.end.minutes + walking_minutes(depot, last.to, depot.name) + terms.sign_off

  // Each spell is the time from and until which the driver is at work between meals.
  var spells: List<(Int, Int)> = [(signs_on, signs_off)]
  for at in 1..drives.size {
    (before, next) = (drives[at - 1], drives[at])
    room = depot.mess_room else next.from
    arrives = before.end.minutes + walking_minutes(depot, before.to, room)
    leaves = next.start.minutes - walking_minutes(depot, room, next.from)
    if arrives + terms.min_meal <= leaves {
      spells[spells.size - 1].1 = arrives
      spells.push((leaves, signs_off))
    } else if before.end.minutes + walking_minutes(depot, before.to, next.from)
        > next.start.minutes {
      return :no_time_to_walk
    }
  }

  for (from, until) in spells {
    inside = drives.filter(drive => from <= drive.start.minutes < until)
    driving = inside.sum(drive => drive.end.minutes - drive.start.minutes)
    if driving > terms.max_continuous_driving { return :too_much_driving }
  }

  if spells.any(((from, until)) => until - from > terms.max_without_meal) { return :late_meal }
  if signs_off - signs_on > terms.max_span { :over_span } else { none }
}

fn overlap(one: Drive, other: Drive) -> Bool {
  one.tram == other.tram
    and max(one.start.minutes, other.start.minutes) < min(one.end.minutes, other.end.minutes)
}

fn judge(depot: Depot, card: GivenCard, kept: [GivenCard]) -> DroppedDuty? {
  GivenCard { number, drives, .. } = copy card
  if drives.first_where(drive => not is_in_timetable(depot, drive)) is some(drive) {
    return DroppedDuty { number, reason: :not_in_timetable, drive }
  }

  if broken_terms(depot, drives) is some(reason) { return DroppedDuty { number, reason } }
  other = try kept.first_where(
    other => other.drives.any(taken => drives.any(drive => overlap(taken, drive)))
  )
  DroppedDuty { number, reason: :already_driven, other_duty: other.number }
}

// Most drives are between two of a tram's relief calls, and a few are a little off.
fn some_drive(edit rng: random.Rng, depot: Depot) -> Drive? {
  tram = depot.trams[rng.below(depot.trams.size)]
  is_strict = rng.chance(0.9)
  calls = tram.workings
    .flat_map(calls => calls)
    .filter(call => is_relief(depot, call.stop) or not is_strict)
  if calls.is_empty() { return none }
  at = rng.below(calls.size)
  (start, end) = (calls[at], try calls.get(at + rng.between(1, 3)))
  drive = Drive {
    tram: if rng.chance(0.02) { "ghost" } else { tram.name },
    start: Time { minutes: start.time.minutes + Int(rng.chance(0.02)) },
    from: start.stop,
    end: Time { minutes: end.time.minutes + Int(rng.chance(0.02)) },
    to: end.stop,
  }

  if drive.start.minutes < drive.end.minutes { drive } else { none }
}

fn some_cards(edit rng: random.Rng, depot: Depot) -> List<GivenCard> {
  var cards = List<GivenCard>(), number = 0
  for _ in 0..rng.below(12) {
    number += rng.between(1, 3)
    drives =
      List.filled_by(rng.between(1, 4), _ => some_drive(edit rng, depot)).filter_map(drive => drive)
    if not drives.is_empty() { cards.push(GivenCard { number, drives }) }
  }

  rng.shuffle(edit cards)
  cards
}

// Returns the verdicts' names.
fn compare(seed: Int, has_mess_room: Bool) -> List<Text> {
  depot = some_depot(seed, has_mess_room: has_mess_room)
  var rng = random.new(~seed)
  given = some_cards(edit rng, depot)
  report = plan_around(Network(depot), given, Effort { rounds: rng.below(3), seed })

  var kept = List<GivenCard>(), dropped = List<DroppedDuty>()
  for card in given.sorted_by(card => card.number) {
    in_order = GivenCard { ..card, drives: card.drives.sorted_by(drive => drive.start.minutes) }
    if judge(depot, in_order, kept) is some(duty) {
      dropped.push(duty)
    } else {
      kept.push(in_order)
    }
  }

  expect report.dropped == dropped
  (old_cards, new_cards) = (report.cards[..kept.size], report.cards[kept.size..])
  expect old_cards.map(drives_alone) == kept and old_cards.all(card => card.kept == true)
  expect report.cards.all(card => card.changed == false)

  highest = given.map(card => card.number).max() else 0
  for at, card in new_cards {
    expect card.number == highest + at + 1 and card.kept == false
  }

  expect new_cards.map(card => card.steps[0].start.minutes).is_sorted()
  audit_report(depot, report)

  again =
    plan_around(Network(depot), report.cards.map(card => card.as_given()), Effort { rounds: 0 })
  expect again.dropped == [] and again.cards.all(card => card.changed == false)
  kept.map(_ => Text("kept")) + dropped.map(duty => Text(duty.reason.name))
}

test "each verdict is the slow judge's, and the report passes the audit" (seed: Int) {
  _ = compare(seed, has_mess_room: false)
  _ = compare(seed, has_mess_room: true)
}

test "the generated cards often get every verdict" {
  set_time_limit(120s)
  has_mess_room = each(false, true)
  var counts = Map<Text, Int>()
  for seed in 0..1000 {
    for verdict in compare(seed, has_mess_room) { counts.increment(verdict) }
  }

  expect counts.size == DropReason.all.size + 1 and counts.all((_, count) => count >= 20)
}
