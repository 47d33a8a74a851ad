// These tests run the real main on a simulated machine.
import duties { Card, DroppedDuty }
import server/scenarios { CommandResult, run_command, start_command, write_file }
import ./samples { written_drive }

const day = `
  {"depot": "Depot", "relief_stops": ["North"],
   "walks": [{"from": "Depot", "to": "North", "minutes": 5}],
   "terms": {"max_continuous_driving": 240, "min_meal": 40, "max_without_meal": 300,
     "max_span": 600, "sign_on": 10, "sign_off": 5},
   "trams": [
     {"name": "A", "workings": [[
       {"time": "05:00", "stop": "Depot"}, {"time": "08:00", "stop": "Depot"}]]},
     {"name": "B", "workings": [[{"time": "08:30", "stop": "Beach"},
       {"time": "09:00", "stop": "North"}, {"time": "12:00", "stop": "Depot"}]]}]}
  `

const cards_of_day = """
  Duty 1: 6h35 paid, 6h00 driving
    04:50-05:00  sign on   Depot
    05:00-08:00  drive A   Depot to Depot
    08:00-08:05  walk      Depot to North
    08:05-09:00  meal      North
    09:00-12:00  drive B   North to Depot
    12:00-12:05  sign off  Depot

  Uncovered work
    08:30-09:00  B  Beach to North  it starts or ends where drivers can't change

  1 duty: 6h35 paid, 6h00 driving, 0h30 uncovered

  """

fn with_tool(scene: fn()) {
  scenarios.run(main, autostart: false, files: [("day.json", day)], scene)
}

test "the cards are printed, and uncovered work sets the exit code" with scenarios {
  with_tool(() => {
    expect run_command("day.json") == CommandResult { exit_code: 1, stdout: cards_of_day }

    covered = run_command("-", input: day.replace("Beach", "North").replace("08:30", "08:50"))
    expect covered.exit_code == 0
    expect covered.stdout.ends_with("Depot\n\n1 duty: 6h35 paid, 6h10 driving, 0h00 uncovered\n")
  })
}

test "--json gives the same report to a program" with scenarios {
  with_tool(() => {
    output = run_command("day.json --json").stdout.words().list().join("")
    expect output.starts_with(`{"cards":[{"number":1,"paid_minutes":395,"driving_minutes":360,`)
    expect output.contains(
      `{"activity":"drive","tram":"B","start":"09:00","from":"North","end":"12:00","to":"Depot"}`
    )
    expect output.contains(
      `"tram":"B","start":"08:30","from":"Beach","end":"09:00","to":"North","reason":"no_relief_stop"`
    )
  })
}

const brunswick: [u8] = embed "../demo/brunswick.json"

test "--rounds and --seed reach the planner" with scenarios {
  depot = Depot.from_json(brunswick)
  efforts = [Effort { rounds: 0 }, Effort { rounds: 1 }, Effort { rounds: 1, seed: 7 }]
  texts = efforts.map(effort => report_text(plan(depot, effort)))
  expect Set.of(texts).size == efforts.size

  with_tool(() => {
    for at, effort in efforts {
      command = "- --rounds {effort.rounds} --seed {effort.seed}"
      expect run_command(command, input: brunswick).stdout == texts[at]
    }
  })
}

fn refusal(message: Str) -> CommandResult {
  CommandResult { exit_code: 2, stderr: "duties: {message}\n" }
}

test "input that can't be used is refused, with the reason" with scenarios {
  with_tool(() => {
    expect run_command("missing") == refusal(`"missing": no such file or folder`)
    expect run_command("-", input: day.replace("600", "0"))
      == refusal(`"terms.max_span": must be at least 1`)
    expect run_command("-", input: day.replace(`["North"]`, `["North", "Beach"]`))
      == refusal("no walk is listed between Beach and the depot")
    expect run_command("-", input: day.replace("12:00", "02:00")) == refusal(
      "tram B goes back in time from 09:00 to 02:00 (after midnight, count on from 24:00)"
    )
  })
}

test "a refusal names the stop or the tram that's at fault" with scenarios {
  walk = `{"from": "Depot", "to": "North", "minutes": 5}`
  arrival = `{"time": "08:00", "stop": "Depot"}]`
  jump = `[{"time": "09:00", "stop": "North"}, {"time": "10:00", "stop": "Depot"}]`
  (before, after, message) = each(
    (`"to": "North"`, `"to": "Beach"`, "a walk names Beach, which isn't a relief stop"),
    (`"from": "Depot"`, `"from": "North"`, "the walk from North to itself can't take any time"),
    (
      walk,
      "{walk}, {walk.replace("5", "6")}",
      "the walk from Depot to North has two different times",
    ),
    (`"name": "B"`, `"name": "A"`, "tram A is listed twice"),
    ("12:00", "100:00", "tram B has a call at 100:00, outside 00:00 to 99:59"),
    (
      arrival,
      "{arrival}, {jump}",
      "tram A ends a working at Depot, but starts the next at North at 09:00",
    ),
  )

  with_tool(() => {
    expect run_command("-", input: day.replace(before, after)) == refusal(message)
  })
}

test "a name can't send control characters to the terminal" with scenarios {
  with_tool(() => {
    output = run_command("-", input: day.replace("North", `No\u001brth`)).stdout
    expect output.contains("No\u{fffd}rth") and not output.has(0x1b)
  })
}

test "damaged input is refused or planned, and never panics" (position: u16, new_byte: u8?) {
  var input = copy day.bytes
  index = Int(position) % input.size
  if new_byte is some(byte) { input[index] = byte } else { input.truncate(index) }
  report = plan(Depot.from_json(input)) catch _ { return }
  expect report_text(report).ends_with(" uncovered\n")
}

test "a reader that goes away ends the tool with 141" with scenarios {
  with_tool(() => {
    process = start_command("day.json")
    process.close_output()
    expect process.wait_for_exit(1m) == 141
  })
}

test "the help says that the cards to keep are only read" with scenarios {
  with_tool(() => {
    help = run_command("--help")
    expect help.exit_code == 0 and help.stderr.is_empty()
    expect help.stdout.lines().filter(line => line.contains("--keep")).map(line => line.trim())
      == ["--keep FILE  duties to keep, as --json prints them, or - for standard input"]

    // No option names a file to write.
    expect not help.stdout.contains("output")
  })
}

// The next tests are of --keep.
const two_trams = `
  {"depot": "D", "relief_stops": ["A"],
   "walks": [{"from": "D", "to": "A", "minutes": 10}],
   "terms": {"max_continuous_driving": 240, "min_meal": 40, "max_without_meal": 300,
     "max_span": 600, "sign_on": 10, "sign_off": 5},
   "trams": [
     {"name": "T1", "workings": [[{"time": "06:00", "stop": "D"}, {"time": "08:00", "stop": "A"},
       {"time": "10:00", "stop": "A"}, {"time": "12:00", "stop": "D"}]]},
     {"name": "T2", "workings": [[{"time": "10:05", "stop": "D"}, {"time": "11:00", "stop": "A"},
       {"time": "13:00", "stop": "A"}, {"time": "16:00", "stop": "D"}]]}]}
  `

const duty_seven = `
  {"cards":[{"number":7,"steps":[
    {"activity":"drive","tram":"T1","start":"06:00","from":"D","end":"08:00","to":"A"}]}]}
  `

fn card_json(number: Int, drives: [Str]) -> Text {
  steps = drives.map(written_drive).map(drive => {
    object = json.object().put("activity", "drive").put("tram", drive.tram)
    object
      .put("start", drive.start)
      .put("from", drive.from)
      .put("end", drive.end)
      .put("to", drive.to)
      .finish()
  })

  "\{\"number\": {number}, \"steps\": [{steps.join(", ")}]}"
}

fn cards_json(cards: [Text]) -> Text { "\{\"cards\": [{cards.join(", ")}]}" }

fn run_keeping(depot: Str, cards: Str, options: Str = "") -> CommandResult {
  write_file("cards.json", cards)
  run_command("- --keep cards.json {options}", input: depot)
}

// Leaves out the steps that aren't drives, and the blank lines.
fn outline(output: CommandResult) -> List<Text> {
  others = ["  sign o", "  walk  ", "  meal  ", "  wait  "]
  lines = output.stdout.lines().filter(line => not others.any(other => line.contains(other)))
  lines.filter(line => not line.is_empty()).map(line => line.words().list().join(" "))
}

fn report_in(output: CommandResult) -> Report { json.decode_strict<Report>(output.stdout) }

fn first_roster() -> Text { run_keeping(two_trams, duty_seven, "--json").stdout }

test "a duty that's made by hand is kept, and the rest is planned around it" with scenarios {
  with_tool(() => {
    output = run_keeping(two_trams, duty_seven)
    expect output.exit_code == 0
    expect outline(output) == [
      "Duty 7: 2h25 paid, 2h00 driving (kept)",
      "06:00-08:00 drive T1 D to A",
      "Duty 8: 7h45 paid, 7h00 driving",
      "08:00-12:00 drive T1 A to D",
      "13:00-16:00 drive T2 A to D",
      "Duty 9: 3h20 paid, 2h55 driving",
      "10:05-13:00 drive T2 D to A",
      "3 duties: 13h30 paid, 11h55 driving, 0h00 uncovered",
      "1 kept, 0 dropped, 2 new",
    ]

    write_file("depot.json", two_trams)
    expect run_command("depot.json --keep -", input: duty_seven) == output
  })
}

test "a roster comes back whole, with other rounds and another seed" with scenarios {
  with_tool(() => {
    first = run_keeping(two_trams, duty_seven).stdout
    stdout = first
      .replace("driving\n", "driving (kept)\n")
      .replace("1 kept, 0 dropped, 2 new", "3 kept, 0 dropped, 0 new")
    expect run_keeping(two_trams, first_roster(), "--rounds 0 --seed 5")
      == CommandResult { exit_code: 0, stdout }
  })
}

test "moving a tram drops only the duty that it spoils" with scenarios {
  with_tool(() => {
    moved = two_trams.replace("10:05", "10:07")
    output = run_keeping(moved, first_roster())
    expect output.exit_code == 4
    expect outline(output) == [
      "Duty 7: 2h25 paid, 2h00 driving (kept)",
      "06:00-08:00 drive T1 D to A",
      "Duty 8: 7h45 paid, 7h00 driving (kept)",
      "08:00-12:00 drive T1 A to D",
      "13:00-16:00 drive T2 A to D",
      "Duty 10: 3h18 paid, 2h53 driving",
      "10:07-13:00 drive T2 D to A",
      "Dropped duties",
      "Duty 9 its drive T2 10:05-13:00 from D to A isn't in the timetable",
      "3 duties: 13h28 paid, 11h53 driving, 0h00 uncovered",
      "2 kept, 1 dropped, 1 new",
    ]

    printed = run_keeping(moved, first_roster(), "--json").stdout
    compact = printed.words().list().join("")
    expect compact.contains(`"dropped":[{"number":9,"reason":"not_in_timetable"}]`)
    expect compact.contains(`"number":8,"kept":true,`) and compact.contains(`10,"kept":false,`)
    expect run_keeping(moved, printed).stdout.ends_with("3 kept, 0 dropped, 0 new\n")
  })
}

test "a longer walk changes a kept duty's pay, and can spoil a meal" with scenarios {
  with_tool(() => {
    output = run_keeping(two_trams.replace(": 10}", ": 25}"), first_roster(), "--json")
    report = report_in(output)
    expect output.exit_code == 4
    expect report.dropped == [DroppedDuty { number: 8, reason: :too_much_driving }]
    expect report.cards.map(card => (card.number, card.kept == true))
      == [(7, true), (9, true), (10, false), (11, false)]
    expect report.cards[..2].map(card => card.paid_minutes) == [160, 215]
  })
}

test "a card is dropped for the first reason that applies" with scenarios {
  (drives, max_without_meal, max_span, reason) = each(
    ("T1: 06:00 D, 09:00 A", 300, 600, "not_in_timetable"),
    ("T1: 08:00 A, 10:00 A;T2: 10:05 D, 11:00 A", 300, 600, "no_time_to_walk"),
    ("T1: 06:00 D, 12:00 D", 300, 600, "too_much_driving"),
    ("T1: 06:00 D, 10:00 A", 264, 600, "late_meal"),
    ("T1: 06:00 D, 10:00 A", 265, 600, "kept"),
    ("T2: 13:00 A, 16:00 D;T1: 06:00 D, 08:00 A", 300, 600, "over_span"),
    ("T2: 13:00 A, 16:00 D;T1: 06:00 D, 08:00 A", 300, 615, "kept"),
  )

  depot = two_trams.replace("300", "{max_without_meal}").replace("600", "{max_span}")
  cards = cards_json([card_json(1, drives.split(';').list())])
  with_tool(() => {
    report = report_in(run_keeping(depot, cards, "--json"))
    expect (report.cards[0].kept == true) == (reason == "kept")
    expect report.dropped.map(dropped => dropped.first()?.reason.name else "kept") == reason
  })
}

test "cards are judged in order of number, and a dropped one holds no work" with scenarios {
  cards = cards_json([
    card_json(5, ["T1: 06:00 D, 10:00 A"]),
    card_json(3, ["T1: 08:00 A, 12:00 D"]),
    card_json(2, ["T1: 06:00 D, 12:00 D"]),
  ])

  with_tool(() => {
    lines = outline(run_keeping(two_trams, cards))
    expect lines[0] == "Duty 3: 4h25 paid, 4h00 driving (kept)" and lines[2].starts_with("Duty 6: ")
    expect lines.last_items(5)[..3] == [
      "Dropped duties",
      "Duty 2 it has too much driving without a meal",
      "Duty 5 some of its work is already driven by duty 3",
    ]
  })
}

test "uncovered work stays uncovered, and outranks a dropped card" with scenarios {
  (head, _) = two_trams.cut_text(`"trams"`)
  depot = head + `
    "trams": [{"name": "T3", "workings": [[{"time": "00:05", "stop": "D"},
      {"time": "02:00", "stop": "D"}, {"time": "02:30", "stop": "X"}]]}]}
    `

  with_tool(() => {
    first = run_command("- --json", input: depot)
    expect first.stdout.contains("-00:05")
    expect not first.stdout.contains("kept") and not first.stdout.contains("dropped")

    again = run_keeping(depot, first.stdout, "--json")
    Report { cards, uncovered, .. } = report_in(first)
    expect again.exit_code == 1 and uncovered.size == 1
    expect report_in(again)
      == Report { cards: [Card { ..cards[0], kept: true, changed: false }], dropped: [], uncovered }
    expect run_keeping(depot, duty_seven).exit_code == 1
  })
}

test "no cards give the usual roster" with scenarios {
  with_tool(() => {
    stdout = run_command("-", input: two_trams).stdout + "0 kept, 0 dropped, 2 new\n"
    expect run_keeping(two_trams, `{"cards":[]}`) == CommandResult { exit_code: 0, stdout }
  })
}

test "a refusal says when it's the kept duties that are at fault" with scenarios {
  seven = card_json(7, ["T1: 06:00 D, 08:00 A"])
  (cards, message) = each(
    (cards_json([seven, seven]), "two cards are numbered 7"),
    (cards_json([`{"number": 7, "steps": [{"activity": "sign_on"}]}`]), "card 7 has no drive"),
    (duty_seven.replace("7", "0"), "a card is numbered 0, but numbers start at 1"),
    (duty_seven.replace(`"tram":"T1",`, ""), `"cards[0].steps[0].tram": is needed`),
    (
      duty_seven.replace("08:00", "06:00"),
      "card 7 has a drive from 06:00 to 06:00, which doesn't end after it starts",
    ),
    (
      duty_seven.replace("7", "9223372036854775807"),
      "there aren't enough numbers after 9223372036854775807 for the new duties",
    ),
  )

  with_tool(() => {
    expect run_keeping(two_trams, cards) == refusal("the kept duties can't be used: {message}")
  })
}

test "the two files aren't mistaken for each other" with scenarios {
  with_tool(() => {
    expect run_command("day.json --keep missing")
      == refusal(`the kept duties can't be used: "missing": no such file or folder`)
    expect run_keeping(two_trams.replace("T2", "T1"), duty_seven)
      == refusal("tram T1 is listed twice")

    both = run_command("- --keep -", input: two_trams)
    expect both.exit_code == 2 and both.stdout.is_empty()
    expect both.stderr.contains("the kept duties and the depot's day can't both")
  })
}

test "damaged cards are refused or judged, and never panic" (position: u16, new_byte: u8?) {
  var input = copy duty_seven.bytes
  index = Int(position) % input.size
  if new_byte is some(byte) { input[index] = byte } else { input.truncate(index) }
  depot = Depot.from_json(two_trams)
  report = duties.plan_around(depot, duties.read_cards(input), Effort { rounds: 1 }) catch _ {
    return
  }

  expect report_text(report).ends_with(" new\n")
}

// The next tests are of the mess room.
const three_stops = `
  {"depot": "D", "relief_stops": ["A", "B"],
   "walks": [{"from": "D", "to": "A", "minutes": 10}, {"from": "D", "to": "B", "minutes": 15},
     {"from": "A", "to": "B", "minutes": 6}],
   "terms": {"max_continuous_driving": 240, "min_meal": 40, "max_without_meal": 300,
     "max_span": 720, "sign_on": 10, "sign_off": 5},
   "trams": [
     {"name": "T1", "workings": [[{"time": "06:00", "stop": "D"}, {"time": "09:00", "stop": "A"}]]},
     {"name": "T2", "workings": [[{"time": "10:30", "stop": "A"}, {"time": "13:00", "stop": "D"}]]}
   ]}
  `

fn with_mess_room(stop: Str, depot: Str = three_stops) -> Text {
  depot.replace(`"walks"`, "\"mess_room\": \"{stop}\", \"walks\"")
}

test "a mess room that isn't at a relief stop is refused" with scenarios {
  refused = refusal("the mess room is at Canteen, which isn't a relief stop")
  with_tool(() => {
    expect run_command("-", input: with_mess_room("Canteen")) == refused
    expect run_keeping(with_mess_room("Canteen"), duty_seven) == refused
  })
}

// The heading of the day's one duty, and its steps from the first drive's end to the last's start.
fn only_duty(output: CommandResult) -> List<Text> {
  lines = output.stdout.lines().map(line => line.words().list().join(" "))
  expect output.exit_code == 0 and lines.count(line => line.starts_with("Duty")) == 1
  first = lines.find_where(line => line.contains(" drive ")) else panic("a duty has a drive")
  last = lines.find_last_where(line => line.contains(" drive ")) else panic("a duty has a drive")
  lines[..1] + lines[first + 1..last]
}

fn duty_for(depot: Str) -> List<Text> { only_duty(run_command("-", input: depot)) }

const meal_at_depot: List<Text> = [
  "09:00-09:10 walk A to D",
  "09:10-10:20 meal D",
  "10:20-10:30 walk D to A",
]

test "a driver walks to the mess room for a meal, and back just in time" with scenarios {
  with_tool(() => {
    expect duty_for(with_mess_room("D")) == ["Duty 1: 6h35 paid, 5h30 driving"] + meal_at_depot
    expect duty_for(with_mess_room("B")) == [
      "Duty 1: 6h35 paid, 5h30 driving",
      "09:00-09:06 walk A to B",
      "09:06-10:24 meal B",
      "10:24-10:30 walk B to A",
    ]

    printed = run_command("- --json", input: with_mess_room("D")).stdout.words().list().join("")
    expect printed.contains(
      [
        `{"activity":"walk","start":"09:00","from":"A","end":"09:10","to":"D"}`,
        `{"activity":"meal","start":"09:10","from":"D","end":"10:20","to":"D"}`,
        `{"activity":"walk","start":"10:20","from":"D","end":"10:30","to":"A"}`,
      ].join(",")
    )
  })
}

test "a driver who leaves a tram at the mess room eats before walking" with scenarios {
  depot = three_stops.replace(`"10:30", "stop": "A"`, `"10:30", "stop": "D"`)
  with_tool(() => {
    expect duty_for(with_mess_room("A", depot))[1..]
      == ["09:00-10:20 meal A", "10:20-10:30 walk A to D"]
    expect duty_for(depot)[1..] == ["09:00-09:10 walk A to D", "09:10-10:30 meal D"]
  })
}

test "each of a duty's meals is at the mess room" with scenarios {
  third = `[[{"time": "14:00", "stop": "D"}, {"time": "16:00", "stop": "D"}]]`
  depot = three_stops.replace(`"trams": [`, `"trams": [{"name": "T3", "workings": ` + third + "},")
  with_tool(() => {
    expect duty_for(with_mess_room("D", depot))
      == ["Duty 1: 9h35 paid, 7h30 driving"]
        + meal_at_depot
        + ["10:30-13:00 drive T2 A to D", "13:00-14:00 meal D"]
  })
}

test "a short break is spent where the next tram is" with scenarios {
  depot =
    three_stops.replace(`"10:30", "stop": "A"`, `"09:20", "stop": "B"`).replace("13:00", "10:00")
  with_tool(() => {
    expect duty_for(with_mess_room("D", depot))
      == ["Duty 1: 4h15 paid, 3h40 driving", "09:00-09:06 walk A to B", "09:06-09:20 wait B"]
  })
}

test "a kept duty's meal moves to the mess room" with scenarios {
  with_tool(() => {
    expect duty_for(three_stops)[1..] == ["09:00-10:30 meal A"]

    roster = run_command("- --json", input: three_stops).stdout
    output = run_keeping(with_mess_room("D"), roster)
    expect only_duty(output) == ["Duty 1: 6h35 paid, 5h30 driving (kept, changed)"] + meal_at_depot
    expect output.stdout.ends_with("\n1 kept, 0 dropped, 0 new\n")
  })
}

// The rest of these tests are of kept cards whose steps have changed.
const long_day = `
  {"depot": "D", "relief_stops": ["A"],
   "walks": [{"from": "D", "to": "A", "minutes": 10}],
   "terms": {"max_continuous_driving": 240, "min_meal": 40, "max_without_meal": 300,
     "max_span": 720, "sign_on": 10, "sign_off": 5},
   "trams": [
     {"name": "T1", "workings": [[{"time": "06:00", "stop": "D"}, {"time": "09:00", "stop": "A"},
       {"time": "12:00", "stop": "D"}]]},
     {"name": "T2", "workings": [[{"time": "18:00", "stop": "D"}, {"time": "21:00", "stop": "D"}]]}
   ]}
  `

fn headings(output: CommandResult) -> List<Text> {
  outline(output).filter(line => line.starts_with("Duty "))
}

test "a kept card is marked if a longer walk moves its signing" with scenarios {
  farther = long_day.replace(": 10}", ": 25}")
  with_tool(() => {
    roster = run_command("- --json", input: long_day).stdout
    output = run_keeping(farther, roster)
    expect headings(output) == [
      "Duty 1: 3h40 paid, 3h00 driving (kept, changed)",
      "Duty 2: 3h40 paid, 3h00 driving (kept, changed)",
      "Duty 3: 3h15 paid, 3h00 driving (kept)",
    ]

    expect output.exit_code == 0 and output.stdout.ends_with("\n3 kept, 0 dropped, 0 new\n")

    printed = run_keeping(farther, roster, "--json").stdout
    marks = printed.lines().filter(line => line.contains(`"changed"`)).map(line => line.trim())
    expect marks == [`"changed": true,`, `"changed": true,`, `"changed": false,`]

    drives_alone = cards_json([
      card_json(1, ["T1: 06:00 D, 09:00 A"]),
      card_json(2, ["T1: 09:00 A, 12:00 D"]),
      card_json(3, ["T2: 18:00 D, 21:00 D"]),
    ])

    unmarked = output.stdout.replace(", changed", "")
    expect run_keeping(farther, each(printed, drives_alone)).stdout == unmarked
  })
}
