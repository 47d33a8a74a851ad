// Giving cards back to the command, with --keep.
import json
import server/scenarios { CommandResult, run_command, write_file }
import ./cards { Activity, Card, DroppedDuty, Report }
import ./clock { Time }
import ./command {
  card_json, cards_json, compact_json, day_of, long_span, outline, refusal, report_in, run_day,
  run_keeping, with_tool,
}
import ./depot { Depot, Terms, Walk }
import ./samples { usual_terms }

fn two_trams(terms: Terms = usual_terms) -> Depot {
  day_of(["06:00 D, 08:00 A, 10:00 A, 12:00 D", "10:05 D, 11:00 A, 13:00 A, 16:00 D"], terms)
}

fn with_longer_walk(take depot: Depot) -> Depot {
  depot.walks[0] = Walk { from: "D", to: "A", minutes: 25 }
  depot
}

fn duty_seven() -> Text { cards_json([card_json(7, ["T1: 06:00 D, 08:00 A"])]) }

fn first_roster() -> Text { run_keeping(two_trams(), duty_seven(), "--json").stdout }

test "a duty that's made by hand is kept, and the rest is planned around it" with scenarios {
  with_tool(() => {
    output = run_keeping(two_trams(), duty_seven())
    expect output.exit_code == 0
    expect outline(output, [:drive]) == [
      "Duty 7: 2h25 paid, 2h00 driving (kept)",
      "06:00-08:00 drive T1 D to A",
      "Duty 8: 7h45 paid, 7h00 driving",
      "08:00-12:00 drive T1 A to D",
      "13:00-16:00 drive T2 A to D",
      "Duty 9: 3h20 paid, 2h55 driving",
      "10:05-13:00 drive T2 D to A",
      "3 duties: 13h30 paid, 11h55 driving, 0h00 uncovered",
      "1 kept, 0 dropped, 2 new",
    ]

    write_file("depot.json", json.encode(two_trams()))
    expect run_command("depot.json --keep -", input: duty_seven()) == output
  })
}

test "a roster comes back whole, with other rounds and another seed" with scenarios {
  with_tool(() => {
    first = run_keeping(two_trams(), duty_seven()).stdout
    stdout = first
      .replace("driving\n", "driving (kept)\n")
      .replace("1 kept, 0 dropped, 2 new", "3 kept, 0 dropped, 0 new")
    expect run_keeping(two_trams(), first_roster(), "--rounds 0 --seed 5")
      == CommandResult { exit_code: 0, stdout }
  })
}

test "moving a tram drops only the duty that it spoils" with scenarios {
  with_tool(() => {
    var moved = two_trams()
    moved.trams[1].workings[0][0].time = Time { minutes: 10 * 60 + 7 }
    output = run_keeping(moved, first_roster())
    expect output.exit_code == 4
    expect outline(output, [:drive]) == [
      "Duty 7: 2h25 paid, 2h00 driving (kept)",
      "06:00-08:00 drive T1 D to A",
      "Duty 8: 7h45 paid, 7h00 driving (kept)",
      "08:00-12:00 drive T1 A to D",
      "13:00-16:00 drive T2 A to D",
      "Duty 10: 3h18 paid, 2h53 driving",
      "10:07-13:00 drive T2 D to A",
      "Dropped duties",
      "Duty 9 its drive T2 10:05-13:00 from D to A isn't in the timetable",
      "3 duties: 13h28 paid, 11h53 driving, 0h00 uncovered",
      "2 kept, 1 dropped, 1 new",
    ]

    printed = run_keeping(moved, first_roster(), "--json")
    compact = compact_json(printed)
    expect compact.contains(`"dropped":[{"number":9,"reason":"not_in_timetable"}]`)
    expect compact.contains(`"number":8,"kept":true,`) and compact.contains(`10,"kept":false,`)
    expect run_keeping(moved, printed.stdout).stdout.ends_with("3 kept, 0 dropped, 0 new\n")
  })
}

test "a longer walk changes a kept duty's pay, and can spoil a meal" with scenarios {
  with_tool(() => {
    output = run_keeping(with_longer_walk(two_trams()), first_roster(), "--json")
    report = report_in(output)
    expect output.exit_code == 4
    expect report.dropped == [DroppedDuty { number: 8, reason: :too_much_driving }]
    expect report.cards.map(card => (card.number, card.kept == true))
      == [(7, true), (9, true), (10, false), (11, false)]
    expect report.cards[..2].map(card => card.paid_minutes) == [160, 215]
  })
}

test "a card is dropped for the first reason that applies" with scenarios {
  (drives, max_without_meal, max_span, reason) = each(
    ("T1: 06:00 D, 09:00 A", 300, 600, "not_in_timetable"),
    ("T1: 08:00 A, 10:00 A;T2: 10:05 D, 11:00 A", 300, 600, "no_time_to_walk"),
    ("T1: 06:00 D, 12:00 D", 300, 600, "too_much_driving"),
    ("T1: 06:00 D, 10:00 A", 264, 600, "late_meal"),
    ("T1: 06:00 D, 10:00 A", 265, 600, "kept"),
    ("T2: 13:00 A, 16:00 D;T1: 06:00 D, 08:00 A", 300, 600, "over_span"),
    ("T2: 13:00 A, 16:00 D;T1: 06:00 D, 08:00 A", 300, 615, "kept"),
  )

  depot = two_trams(Terms { ..usual_terms, max_without_meal, max_span })
  cards = cards_json([card_json(1, drives.split(';').list())])
  with_tool(() => {
    report = report_in(run_keeping(depot, cards, "--json"))
    expect (report.cards[0].kept == true) == (reason == "kept")
    expect report.dropped.map(dropped => dropped.first()?.reason.name else "kept") == reason
  })
}

test "cards are judged in order of number, and a dropped one holds no work" with scenarios {
  cards = cards_json([
    card_json(5, ["T1: 06:00 D, 10:00 A"]),
    card_json(3, ["T1: 08:00 A, 12:00 D"]),
    card_json(2, ["T1: 06:00 D, 12:00 D"]),
  ])

  with_tool(() => {
    lines = outline(run_keeping(two_trams(), cards), [:drive])
    expect lines[0] == "Duty 3: 4h25 paid, 4h00 driving (kept)" and lines[2].starts_with("Duty 6: ")
    expect lines.last_items(5)[..3] == [
      "Dropped duties",
      "Duty 2 it has too much driving without a meal",
      "Duty 5 some of its work is already driven by duty 3",
    ]
  })
}

test "uncovered work stays uncovered, and outranks a dropped card" with scenarios {
  depot = day_of(["00:05 D, 02:00 D, 02:30 X"])
  with_tool(() => {
    first = run_day(depot, "--json")
    expect first.stdout.contains("-00:05")
    expect not first.stdout.contains("kept") and not first.stdout.contains("dropped")

    again = run_keeping(depot, first.stdout, "--json")
    Report { cards, uncovered, .. } = report_in(first)
    expect again.exit_code == 1 and uncovered.size == 1
    expect report_in(again)
      == Report { cards: [Card { ..cards[0], kept: true, changed: false }], dropped: [], uncovered }
    expect run_keeping(depot, duty_seven()).exit_code == 1
  })
}

test "no cards give the usual roster" with scenarios {
  with_tool(() => {
    stdout = run_day(two_trams()).stdout + "0 kept, 0 dropped, 2 new\n"
    expect run_keeping(two_trams(), `{"cards":[]}`) == CommandResult { exit_code: 0, stdout }
  })
}

test "a refusal says when it's the kept duties that are at fault" with scenarios {
  drives = ["T1: 06:00 D, 08:00 A"]
  no_tram = `{"activity": "drive", "start": "06:00", "from": "D", "end": "08:00", "to": "A"}`
  (cards, message) = each(
    ("{card_json(7, drives)}, {card_json(7, drives)}", "two cards are numbered 7"),
    (`{"number": 7, "steps": [{"activity": "sign_on"}]}`, "card 7 has no drive"),
    (card_json(0, drives), "a card is numbered 0, but numbers start at 1"),
    (`{"number": 7, "steps": [` + no_tram + "]}", `"cards[0].steps[0].tram": is needed`),
    (
      card_json(7, ["T1: 06:00 D, 06:00 A"]),
      "card 7 has a drive from 06:00 to 06:00, which doesn't end after it starts",
    ),
    (
      card_json(Int.max_value(), drives),
      "there aren't enough numbers after 9223372036854775807 for the new duties",
    ),
  )

  with_tool(() => {
    expect run_keeping(two_trams(), cards_json([cards]))
      == refusal("the kept duties can't be used: {message}")
  })
}

test "a kept card is marked if a longer walk moves its signing" with scenarios {
  day = day_of(["06:00 D, 09:00 A, 12:00 D", "18:00 D, 21:00 D"], long_span)
  farther = with_longer_walk(day)
  with_tool(() => {
    roster = run_day(day, "--json").stdout
    output = run_keeping(farther, roster)
    expect outline(output, []) == [
      "Duty 1: 3h40 paid, 3h00 driving (kept, changed)",
      "Duty 2: 3h40 paid, 3h00 driving (kept, changed)",
      "Duty 3: 3h15 paid, 3h00 driving (kept)",
      "3 duties: 10h35 paid, 9h00 driving, 0h00 uncovered",
      "3 kept, 0 dropped, 0 new",
    ]

    expect output.exit_code == 0

    printed = run_keeping(farther, roster, "--json").stdout
    marks = printed.lines().filter(line => line.contains(`"changed"`)).map(line => line.trim())
    expect marks == [`"changed": true,`, `"changed": true,`, `"changed": false,`]

    drives_alone = cards_json([
      card_json(1, ["T1: 06:00 D, 09:00 A"]),
      card_json(2, ["T1: 09:00 A, 12:00 D"]),
      card_json(3, ["T2: 18:00 D, 21:00 D"]),
    ])

    unmarked = output.stdout.replace(", changed", "")
    expect run_keeping(farther, each(printed, drives_alone)).stdout == unmarked
  })
}

fn one_duty_day(terms: Terms = long_span) -> Depot { day_of(["06:00 D, 09:00 A"], terms) }

test "a kept card isn't marked if only its pay differs" with scenarios {
  with_tool(() => {
    roster = run_day(one_duty_day(), "--json")
    expect report_in(roster).paid_minutes() == 205

    output = run_keeping(one_duty_day(Terms { ..long_span, min_paid: 240 }), roster.stdout)
    expect output.exit_code == 0
    expect outline(output, [])[0] == "Duty 1: 4h00 paid, 3h00 driving (kept)"
  })
}

test "a tram on a walk is ignored, but the order of the steps isn't" with scenarios {
  with_tool(() => {
    var roster = report_in(run_day(one_duty_day(), "--json"))
    expect roster.cards[0].steps[2].activity is :walk
    roster.cards[0].steps[2].tram = "T9"
    kept = run_keeping(one_duty_day(), json.encode(roster))
    expect outline(kept, [])[0] == "Duty 1: 3h25 paid, 3h00 driving (kept)"

    roster.cards[0].steps[2].tram = none
    roster.cards[0].steps.reverse()
    expect outline(run_keeping(one_duty_day(), json.encode(roster)), Activity.all)[..5] == [
      "Duty 1: 3h25 paid, 3h00 driving (kept, changed)",
      "05:50-06:00 sign on D",
      "06:00-09:00 drive T1 D to A",
      "09:00-09:10 walk A to D",
      "09:10-09:15 sign off D",
    ]
  })
}

test "a depot with no trams has no duties, and drops any card" with scenarios {
  totals = "0 duties: 0h00 paid, 0h00 driving, 0h00 uncovered"
  with_tool(() => {
    expect run_day(day_of([])) == CommandResult { exit_code: 0, stdout: "{totals}\n" }

    output = run_keeping(day_of([]), run_day(one_duty_day(), "--json").stdout)
    expect output.exit_code == 4
    expect outline(output, []) == [
      "Dropped duties",
      "Duty 1 its drive T1 06:00-09:00 from D to A isn't in the timetable",
      totals,
      "0 kept, 1 dropped, 0 new",
    ]
  })
}

test "when the terms allow no duty, each leg and each card has its own reason" with scenarios {
  day = day_of(["06:00 D, 06:05 A, 09:00 A, 09:30 X"], Terms { ..usual_terms, max_span: 12 })
  with_tool(() => {
    afresh = run_day(day, "--json")
    report = report_in(afresh)
    expect afresh.exit_code == 1 and report.uncovered_minutes() == 210
    expect report.uncovered.map(work => work.reason) == [:no_duty_found, :too_long, :no_relief_stop]

    output = run_keeping(day, cards_json([card_json(1, ["T1: 06:00 D, 06:05 A"])]), "--json")
    expect output.exit_code == 1
    expect report_in(output)
      == Report { ..report, dropped: [DroppedDuty { number: 1, reason: :over_span }] }
  })
}
