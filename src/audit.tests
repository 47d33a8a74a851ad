// Plans generated depots, and audits the cards against what the depot supplied. The audit goes
// minute by minute and step by step, and calls none of the planner's rules.
import ./cards { Activity, Card, Report, Step, UncoveredWork, report_of }
import ./depot { Call, Depot, Terms, Tram }
import ./generated { some_depot }
import ./network { Network }
import ./roster { plan }
import ./samples { depot_of }
import ./swapping { Effort }

pub fn needs_driver(depot: Depot, tram: Tram, minute: Int) -> Bool {
  at = tram.workings.find_last_where(calls => calls[0].time.minutes <= minute) else return false
  last = tram.workings[at].last() else panic("a working has calls")
  minute < last.time.minutes or (at + 1 < tram.workings.size and last.stop != depot.name)
}

fn audit_cover(depot: Depot, report: Report, tram: Tram) {
  var listings = List.filled(100 * 60, 0)
  for step in report.cards.flat_map(card => card.steps).filter(step => step.tram == tram.name) {
    expect step.activity is :drive
    for minute in step.start.minutes..step.end.minutes { listings[minute] += 1 }
  }

  for work in report.uncovered.filter(work => work.tram == tram.name) {
    for minute in work.start.minutes..work.end.minutes { listings[minute] += 1 }
  }

  for minute, count in listings { expect count == Int(needs_driver(depot, tram, minute)) }
}

// A tram may call at two stops in one minute, but it's taken over at the one where it was left.
fn audit_handovers(report: Report) {
  drives = report.cards.flat_map(card => card.steps).filter(step => step.activity is :drive)
  for drive in drives {
    for next in drives.filter(step => step.tram == drive.tram and step.start == drive.end) {
      expect next.from == drive.to
    }
  }
}

fn listed_minutes(depot: Depot, from: Str, to: Str) -> Int? {
  if from == to { return 0 }
  listed = depot.walks.first_where(walk => walk.from == from and walk.to == to)
    else depot.walks.first_where(walk => walk.from == to and walk.to == from)
  Int((try listed).minutes)
}

pub fn walking_minutes(depot: Depot, from: Str, to: Str) -> Int {
  if listed_minutes(depot, from, to) is some(minutes) { return minutes }
  there = listed_minutes(depot, from, depot.name) else panic("no walk to the depot")
  onward = listed_minutes(depot, depot.name, to) else panic("no walk from the depot")
  there + onward
}

pub fn is_relief(depot: Depot, stop: Str) -> Bool {
  stop == depot.name or depot.relief_stops.has(stop)
}

fn audit_changes(depot: Depot, step: Step) {
  tram = depot.trams.first_where(tram => step.tram == tram.name) else panic("no such tram")
  for call in [Call { time: step.start, stop: step.from }, Call { time: step.end, stop: step.to }] {
    expect is_relief(depot, call.stop)
    expect tram.workings.any(calls => calls.has(call))
  }
}

// Lists what a driver should do between two drives. The steps' places and times are audited apart.
fn activities_between(depot: Depot, drive: Step, next: Step) -> List<Activity> {
  gap = next.start.minutes - drive.end.minutes
  room = depot.mess_room else next.from
  detour = walking_minutes(depot, drive.to, room) + walking_minutes(depot, room, next.from)
  steps: List<(Activity, Bool)> = if gap >= detour + depot.terms.min_meal {
    [(:walk, drive.to != room), (:meal, true), (:walk, room != next.from)]
  } else {
    [(:walk, drive.to != next.from), (:wait, gap > walking_minutes(depot, drive.to, next.from))]
  }

  steps.filter(((_, is_needed)) => is_needed).map(((activity, _)) => activity)
}

fn audit_breaks(depot: Depot, steps: [Step]) {
  for at, next in steps {
    if next.activity is not :drive { continue }
    last = steps[..at].find_last_where(step => step.activity is :drive) else continue
    expect steps[last + 1..at].map(step => step.activity)
      == activities_between(depot, steps[last], next)
  }
}

fn audit_card(depot: Depot, card: Card) {
  terms = depot.terms
  (first, last) = (card.steps[0], card.steps[card.steps.size - 1])
  expect first.activity is :sign_on and first.from == depot.name
  expect last.activity is :sign_off and last.to == depot.name
  audit_breaks(depot, card.steps)

  var driving = 0, working = 0, all_driving = 0, unpaid = 0
  for at, step in card.steps {
    if at > 0 {
      expect (step.start, step.from) == (card.steps[at - 1].end, card.steps[at - 1].to)
    }

    if step.activity is not :walk | :drive { expect step.from == step.to }
    minutes = step.end.minutes - step.start.minutes
    may_eat_here = depot.mess_room is none or depot.mess_room == step.from
    working += minutes
    match step.activity {
      :sign_on => expect minutes == terms.sign_on
      :sign_off => expect minutes == terms.sign_off
      :walk => expect minutes == walking_minutes(depot, step.from, step.to)
      :wait => expect 0 < minutes and (minutes < terms.min_meal or not may_eat_here)
      :drive => {
        audit_changes(depot, step)
        driving += minutes
        all_driving += minutes
      }
      :meal => {
        expect minutes >= terms.min_meal and may_eat_here
        (driving, working, unpaid) = (0, 0, terms.min_meal)
      }
    }

    expect driving <= terms.max_continuous_driving and working <= terms.max_without_meal
  }

  span = last.end.minutes - first.start.minutes
  expect span <= terms.max_span
  expect card.paid_minutes == max(span - unpaid, terms.min_paid)
  expect card.driving_minutes == all_driving and all_driving > 0
}

// Uncovered work passes no relief stop, and begins and ends at one if the tram is at one then. One
// driver couldn't sign on, work it and sign off.
fn audit_uncovered(depot: Depot, work: UncoveredWork) {
  tram = depot.trams.first_where(tram => tram.name == work.tram) else panic("no such tram")
  for call in tram.workings.flat_map(calls => calls).filter(call => is_relief(depot, call.stop)) {
    expect not work.start.minutes < call.time.minutes < work.end.minutes
    if call.time == work.start { expect is_relief(depot, work.from) }
    if call.time == work.end { expect is_relief(depot, work.to) }
  }

  if not is_relief(depot, work.from) or not is_relief(depot, work.to) {
    expect work.reason is :no_relief_stop
    return
  }

  terms = depot.terms
  driving = work.end.minutes - work.start.minutes
  walks =
    walking_minutes(depot, depot.name, work.from) + walking_minutes(depot, work.to, depot.name)
  longest = min(terms.max_without_meal, terms.max_span)
  if driving > terms.max_continuous_driving or driving > longest {
    expect work.reason is :too_long
  } else {
    expect work.reason is :no_duty_found
    expect terms.sign_on + walks + driving + terms.sign_off > longest
  }
}

fn audit(depot: Depot, effort: Effort) {
  network = Network(depot)
  report = report_of(network, plan(network, effort))
  audit_report(depot, report)
  expect report.cards.map(card => card.steps[0].start.minutes).is_sorted()
}

pub fn audit_report(depot: Depot, report: Report) {
  for tram in depot.trams { audit_cover(depot, report, tram) }
  audit_handovers(report)
  for card in report.cards { audit_card(depot, card) }
  for work in report.uncovered { audit_uncovered(depot, work) }
}

test "every report passes the audit" (seed: Int, rounds: u8) {
  audit(some_depot(seed), Effort { rounds: rounds % 3, seed })
}

test "every report with a mess room passes the audit" (seed: Int, rounds: u8) {
  audit(some_depot(seed, has_mess_room: true), Effort { rounds: rounds % 3, seed })
}

// Long walks make legs that can only be worked together, which the usual terms seldom do.
test "the audit is passed when relief stops are far from the depot" {
  for seed in 0..300 {
    var depot = some_depot(seed, max_trams: 3)
    depot.terms.max_without_meal = 100
    for edit walk in depot.walks { walk.minutes += 20 }
    audit(depot, Effort { rounds: 1, seed })
  }
}

// The claims say nothing of a call that panics, and generated depots never reach these limits.
test "the audit is passed with the least and the greatest times that are allowed" {
  terms = Terms {
    max_continuous_driving: each(1, 5999),
    min_meal: each(1, 5999),
    max_without_meal: each(1, 5999),
    max_span: each(1, 5999),
    sign_on: each(0, 5999),
    sign_off: each(0, 5999),
    min_paid: 5999,
  }

  trams = [
    "00:00 Depot, 00:01 North, 00:02 South, 99:58 North, 99:59 Depot",
    "00:00 Depot, 99:59 Depot",
    "00:00 Depot, 00:01 Depot; 99:58 Depot, 99:59 Depot",
  ]

  var depot = depot_of(trams, terms)
  minutes = each(0, 5999)
  for edit walk in depot.walks { walk.minutes = minutes }
  audit(depot, Effort { rounds: 1, seed: Int.min_value() })
  audit(Depot { ..depot, mess_room: "South" }, Effort { rounds: 1 })
}
