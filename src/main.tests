// These tests run the real main on a simulated machine.
import server/scenarios { CommandResult, run_command, start_command }

const day = `
  {"depot": "Depot", "relief_stops": ["North"],
   "walks": [{"from": "Depot", "to": "North", "minutes": 5}],
   "terms": {"max_continuous_driving": 240, "min_meal": 40, "max_without_meal": 300,
     "max_span": 600, "sign_on": 10, "sign_off": 5},
   "trams": [
     {"name": "A", "workings": [[
       {"time": "05:00", "stop": "Depot"}, {"time": "08:00", "stop": "Depot"}]]},
     {"name": "B", "workings": [[{"time": "08:30", "stop": "Beach"},
       {"time": "09:00", "stop": "North"}, {"time": "12:00", "stop": "Depot"}]]}]}
  `

const cards_of_day = """
  Duty 1: 6h35 paid, 6h00 driving
    04:50-05:00  sign on   Depot
    05:00-08:00  drive A   Depot to Depot
    08:00-08:05  walk      Depot to North
    08:05-09:00  meal      North
    09:00-12:00  drive B   North to Depot
    12:00-12:05  sign off  Depot

  Uncovered work
    08:30-09:00  B  Beach to North  it starts or ends where drivers can't change

  1 duty: 6h35 paid, 6h00 driving, 0h30 uncovered

  """

fn with_tool(scene: fn()) {
  scenarios.run(main, autostart: false, files: [("day.json", day)], scene)
}

test "the cards are printed, and uncovered work sets the exit code" with scenarios {
  with_tool(() => {
    expect run_command("day.json") == CommandResult { exit_code: 1, stdout: cards_of_day }

    covered = run_command("-", input: day.replace("Beach", "North").replace("08:30", "08:50"))
    expect covered.exit_code == 0
    expect covered.stdout.ends_with("Depot\n\n1 duty: 6h35 paid, 6h10 driving, 0h00 uncovered\n")
  })
}

test "--json gives the same report to a program" with scenarios {
  with_tool(() => {
    output = run_command("day.json --json").stdout.words().list().join("")
    expect output.starts_with(`{"cards":[{"number":1,"paid_minutes":395,"driving_minutes":360,`)
    expect output.contains(
      `{"activity":"drive","tram":"B","start":"09:00","from":"North","end":"12:00","to":"Depot"}`
    )
    expect output.contains(
      `"tram":"B","start":"08:30","from":"Beach","end":"09:00","to":"North","reason":"no_relief_stop"`
    )
  })
}

const brunswick: [u8] = embed "../demo/brunswick.json"

test "--rounds and --seed reach the planner" with scenarios {
  depot = Depot.from_json(brunswick)
  efforts = [Effort { rounds: 0 }, Effort { rounds: 1 }, Effort { rounds: 1, seed: 7 }]
  texts = efforts.map(effort => report_text(plan(depot, effort)))
  expect Set.of(texts).size == efforts.size

  with_tool(() => {
    for at, effort in efforts {
      command = "- --rounds {effort.rounds} --seed {effort.seed}"
      expect run_command(command, input: brunswick).stdout == texts[at]
    }
  })
}

fn refusal(message: Str) -> CommandResult {
  CommandResult { exit_code: 2, stderr: "duties: {message}\n" }
}

test "input that can't be used is refused, with the reason" with scenarios {
  with_tool(() => {
    expect run_command("missing") == refusal(`"missing": no such file or folder`)
    expect run_command("-", input: day.replace("600", "0"))
      == refusal(`"terms.max_span": must be at least 1`)
    expect run_command("-", input: day.replace(`["North"]`, `["North", "Beach"]`))
      == refusal("no walk is listed between Beach and the depot")
    expect run_command("-", input: day.replace("12:00", "02:00")) == refusal(
      "tram B goes back in time from 09:00 to 02:00 (after midnight, count on from 24:00)"
    )
  })
}

test "a refusal names the stop or the tram that's at fault" with scenarios {
  walk = `{"from": "Depot", "to": "North", "minutes": 5}`
  arrival = `{"time": "08:00", "stop": "Depot"}]`
  jump = `[{"time": "09:00", "stop": "North"}, {"time": "10:00", "stop": "Depot"}]`
  (before, after, message) = each(
    (`"to": "North"`, `"to": "Beach"`, "a walk names Beach, which isn't a relief stop"),
    (`"from": "Depot"`, `"from": "North"`, "the walk from North to itself can't take any time"),
    (
      walk,
      "{walk}, {walk.replace("5", "6")}",
      "the walk from Depot to North has two different times",
    ),
    (`"name": "B"`, `"name": "A"`, "tram A is listed twice"),
    ("12:00", "100:00", "tram B has a call at 100:00, outside 00:00 to 99:59"),
    (
      arrival,
      "{arrival}, {jump}",
      "tram A ends a working at Depot, but starts the next at North at 09:00",
    ),
  )

  with_tool(() => {
    expect run_command("-", input: day.replace(before, after)) == refusal(message)
  })
}

test "a name can't send control characters to the terminal" with scenarios {
  with_tool(() => {
    output = run_command("-", input: day.replace("North", `No\u001brth`)).stdout
    expect output.contains("No\u{fffd}rth") and not output.has(0x1b)
  })
}

test "damaged input is refused or planned, and never panics" (position: u16, new_byte: u8?) {
  var input = copy day.bytes
  index = Int(position) % input.size
  if new_byte is some(byte) { input[index] = byte } else { input.truncate(index) }
  report = plan(Depot.from_json(input)) catch _ { return }
  expect report_text(report).ends_with(" uncovered\n")
}

test "a reader that goes away ends the tool with 141" with scenarios {
  with_tool(() => {
    process = start_command("day.json")
    process.close_output()
    expect process.wait_for_exit(1m) == 141
  })
}
