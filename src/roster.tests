import ./clock { Minutes, Time }
import ./depot { Terms }
import ./samples { depot_of, duty_text, hourly, network_of, piece_text, usual_terms }

// Gives a line for each duty, and then one for each uncovered piece.
fn planned(trams: [Str], terms: Terms = usual_terms) -> List<Text> {
  network = network_of(trams, terms)
  roster = plan(network)
  roster.duties.map(duty => "{duty_text(network, duty.pieces)} pays {duty.paid_minutes}")
    + roster.uncovered.map(work => "{piece_text(network, work.piece)} is {work.reason.name}")
}

test "a day with no work has no duties" { expect planned([]).is_empty() }

test "one driver can work a tram in both peaks" {
  expect planned(["{hourly(7, 10)}; {hourly(13, 16)}"])
    == ["0: 07:00 Depot, 10:00 Depot + 0: 13:00 Depot, 16:00 Depot pays 515"]
}

test "work beyond the relief stops is uncovered, and the rest is still driven" {
  expect planned(["05:00 Beach, 06:00 North, 07:00 North, 08:00 Beach"]) == [
    "0: 06:00 North, 07:00 North pays 85",
    "0: 05:00 Beach, 06:00 North is no_relief_stop",
    "0: 07:00 North, 08:00 Beach is no_relief_stop",
  ]
}

test "a tram is driven from a relief stop that it reaches in its first minute" {
  expect planned(["05:00 Beach, 05:00 North, 08:00 Depot"])
    == ["0: 05:00 North, 08:00 Depot pays 200"]
}

test "a tram is driven to a relief stop that it passes in its last minute" {
  expect planned(["05:00 Depot, 08:00 North, 08:00 Beach"])
    == ["0: 05:00 Depot, 08:00 North pays 200"]
}

test "a leg that's over the driving limit is uncovered" {
  expect planned(["05:00 Depot, 09:01 North, 10:00 Depot"])
    == ["0: 09:01 North, 10:00 Depot pays 79", "0: 05:00 Depot, 09:01 North is too_long"]
}

test "a leg is uncovered if the walks to it and back would break a limit" {
  expect planned(["05:00 South, 09:00 South"], Terms { ..usual_terms, max_span: 294 })
    == ["0: 05:00 South, 09:00 South is no_duty_found"]
}

// A swap once left 04:01 to 06:13 as one piece, and so uncovered, with the seed 25.
test "a leg that one driver could work alone is driven, however short the search" {
  terms = Terms {
    max_continuous_driving: 90,
    min_meal: 30,
    max_without_meal: 100,
    max_span: 601,
    sign_on: 10,
    min_paid: 230,
  }

  tram = "03:11 Depot, 04:01 North, 05:12 North, 05:23 Depot, 06:13 North, 07:43 Depot"
  var depot = depot_of([tram], terms)
  depot.walks[0].minutes = 41
  network = Network(depot)
  roster = plan(network, Effort { rounds: each(0..3), seed: each(0..50) })
  expect roster.uncovered.all(
    work => not work.piece.start.time <= 5 * 60 + 12 < work.piece.end.time
  )
}

// A tram that leaves the depot at this time, is at North in every minute, and runs in at 13:00.
fn always_at_north(start: Int) -> Text {
  var calls = "{Time { minutes: start }} Depot"
  for minutes in start + 1..13 * 60 { calls += ", {Time { minutes }} North" }
  "{calls}, 13:00 Depot"
}

test "drivers who could trade trams in any minute still get a few long pieces" {
  trams = List.filled_by(6, at => always_at_north(5 * 60 + 10 * at))
  roster = plan(network_of(trams.map(tram => tram[..])), Effort { rounds: 30 })
  expect roster.duties.all(duty => duty.pieces.size <= 5)
  expect roster.duties.size <= 10
}

// Gives the number of duties and the minutes uncovered, with South this far from the depot.
fn with_far_stop(walk: Minutes, trams: [Str], seed: Int) -> (Int, Int) {
  var depot = depot_of(trams, Terms { ..usual_terms, max_span: 720 })
  depot.walks[1].minutes = walk
  roster = plan(Network(depot), Effort { seed })
  (roster.duties.size, roster.uncovered.sum(work => work.piece.minutes()))
}

test "a leg is covered though its driver needs other work both before it and after" {
  seed = each(0..10)
  three_trams = [
    "09:15 Depot, 09:59 South, 12:33 Depot",
    "08:44 Depot, 10:06 South, 13:18 South, 14:14 South, 15:19 Depot",
    "10:57 Depot, 12:07 South, 14:19 South, 15:54 Depot",
  ]

  two_trams = [
    "06:10 Depot, 07:50 South, 09:20 South, 10:10 Depot",
    "08:00 Depot, 10:25 South, 13:35 South, 14:25 Depot",
  ]

  expect with_far_stop(101, three_trams, seed) == (4, 0)
  expect with_far_stop(115, two_trams, seed) == (3, 0)
}
