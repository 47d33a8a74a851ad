// The command's output, options and refusals. command_keeping.tests has the rest of --keep, and
// command_mess_room.tests has the mess room.
import server/scenarios { CommandResult, run_command, start_command, write_file }
import ./command { compact_json, day_of, refusal, run_day, run_keeping, with_tool }
import ./depot { Walk }

// These two are written by hand, so that the files' forms are tested too.
const written_day = `
  {"depot": "D", "relief_stops": ["A"],
   "walks": [{"from": "D", "to": "A", "minutes": 5}],
   "terms": {"max_continuous_driving": 240, "min_meal": 40, "max_without_meal": 300,
     "max_span": 600, "sign_on": 10, "sign_off": 5},
   "trams": [
     {"name": "T1", "workings": [[{"time": "05:00", "stop": "D"}, {"time": "08:00", "stop": "D"}]]},
     {"name": "T2", "workings": [[{"time": "08:30", "stop": "Beach"},
       {"time": "09:00", "stop": "A"}, {"time": "12:00", "stop": "D"}]]}]}
  `

const written_cards = `
  {"cards":[{"number":7,"steps":[
    {"activity":"drive","tram":"T1","start":"05:00","from":"D","end":"08:00","to":"D"}]}]}
  `

const printed_day = """
  Duty 1: 6h35 paid, 6h00 driving
    04:50-05:00  sign on   D
    05:00-08:00  drive T1  D to D
    08:00-08:05  walk      D to A
    08:05-09:00  meal      A
    09:00-12:00  drive T2  A to D
    12:00-12:05  sign off  D

  Uncovered work
    08:30-09:00  T2  Beach to A  it starts or ends where drivers can't change

  1 duty: 6h35 paid, 6h00 driving, 0h30 uncovered

  """

test "the cards are printed, and uncovered work sets the exit code" with scenarios {
  with_tool(() => {
    write_file("day.json", written_day)
    expect run_command("day.json") == CommandResult { exit_code: 1, stdout: printed_day }

    covered = run_day(day_of(["05:00 D, 08:00 D", "08:50 A, 09:00 A, 12:00 D"]))
    expect covered.exit_code == 0
    expect covered.stdout.ends_with(" D\n\n1 duty: 6h35 paid, 6h10 driving, 0h00 uncovered\n")
  })
}

test "--json gives the same report to a program" with scenarios {
  with_tool(() => {
    output = compact_json(run_command("- --json", input: written_day))
    expect output.starts_with(`{"cards":[{"number":1,"paid_minutes":395,"driving_minutes":360,`)
    expect output.contains(
      `{"activity":"drive","tram":"T2","start":"09:00","from":"A","end":"12:00","to":"D"}`
    )
    expect output.contains(
      `"tram":"T2","start":"08:30","from":"Beach","end":"09:00","to":"A","reason":"no_relief_stop"`
    )
  })
}

test "a name can't send control characters to the terminal" with scenarios {
  stop = "No\u{1b}rth"
  var depot = day_of(["05:00 D, 08:00 D", "08:30 Beach, 09:00 {stop}, 12:00 D"])
  depot.relief_stops.push(stop)
  depot.walks.push(Walk { from: "D", to: stop, minutes: 5 })
  with_tool(() => {
    output = run_day(depot).stdout
    expect output.contains("No\u{fffd}rth") and not output.has(0x1b)
  })
}

test "a reader that goes away ends the tool with 141" with scenarios {
  with_tool(() => {
    write_file("day.json", written_day)
    process = start_command("day.json")
    process.close_output()
    expect process.wait_for_exit(1m) == 141
  })
}

const brunswick: [u8] = embed "../demo/brunswick.json"

test "--rounds and --seed reach the planner" with scenarios {
  depot = Depot.from_json(brunswick)
  efforts = [Effort { rounds: 0 }, Effort { rounds: 1 }, Effort { rounds: 1, seed: 7 }]
  texts = efforts.map(effort => report_text(plan(depot, effort)))
  expect Set.of(texts).size == efforts.size

  with_tool(() => {
    for at, effort in efforts {
      command = "- --rounds {effort.rounds} --seed {effort.seed}"
      expect run_command(command, input: brunswick).stdout == texts[at]
    }
  })
}

test "a negative number of rounds is refused" with scenarios {
  with_tool(() => {
    expect run_day(day_of([]), "--rounds -1")
      == refusal("--rounds must be at least 0, and not too large (see --help)")
  })
}

test "the help says that the cards to keep are only read" with scenarios {
  with_tool(() => {
    help = run_command("--help")
    expect help.exit_code == 0 and help.stderr.is_empty()
    expect help.stdout.lines().filter(line => line.contains("--keep")).map(line => line.trim())
      == ["--keep FILE  duties to keep, as --json prints them, or - for standard input"]

    // No option names a file to write.
    expect not help.stdout.contains("output")
  })
}

test "a file that's missing or has a wrong form is refused" with scenarios {
  with_tool(() => {
    expect run_command("missing") == refusal(`"missing": no such file or folder`)
    expect run_command("-", input: written_day.replace(`"max_span": 600`, `"max_span": 0`))
      == refusal(`"terms.max_span": must be at least 1`)
  })
}

test "a refusal of the walks names the stop that's at fault" with scenarios {
  (from, to, message) = each(
    ("D", "Beach", "a walk names Beach, which isn't a relief stop"),
    ("A", "A", "the walk from A to itself can't take any time"),
    ("D", "A", "the walk from D to A has two different times"),
  )

  day = day_of(["05:00 D, 08:00 Beach"])
  with_tool(() => {
    expect run_day(Depot { ..day, walks: day.walks + [Walk { from, to, minutes: 6 }] })
      == refusal(message)
    expect run_day(Depot { ..day, relief_stops: day.relief_stops + ["Beach"] })
      == refusal("no walk is listed between Beach and the depot")
  })
}

test "a refusal of the timetable names the tram that's at fault" with scenarios {
  (tram, message) = each(
    (
      "09:00 A, 02:00 D",
      "tram T2 goes back in time from 09:00 to 02:00 (after midnight, count on from 24:00)",
    ),
    ("09:00 A, 100:00 D", "tram T2 has a call at 100:00, outside 00:00 to 99:59"),
    (
      "05:00 D, 08:00 D; 09:00 A, 10:00 D",
      "tram T2 ends a working at D, but starts the next at A at 09:00",
    ),
  )

  with_tool(() => {
    expect run_day(day_of(["05:00 D, 08:00 D", tram])) == refusal(message)
  })
}

test "a refusal says which of the two files is at fault" with scenarios {
  var twins = day_of(["05:00 D, 08:00 D", "09:00 A, 12:00 D"])
  twins.trams[1].name = "T1"
  with_tool(() => {
    expect run_day(twins) == refusal("tram T1 is listed twice")
    expect run_keeping(twins, written_cards) == refusal("tram T1 is listed twice")
    expect run_command("- --keep missing", input: written_day)
      == refusal(`the kept duties can't be used: "missing": no such file or folder`)
  })
}

test "only one of the two files can be standard input" with scenarios {
  with_tool(() => {
    both = run_command("- --keep -", input: written_day)
    expect both.exit_code == 2 and both.stdout.is_empty()
    expect both.stderr.contains("the kept duties and the depot's day can't both")
  })
}

// Changes one byte, or with none cuts the text short there.
fn damaged(text: Str, position: u16, new_byte: u8?) -> List<u8> {
  var bytes = copy text.bytes
  at = Int(position) % bytes.size
  if new_byte is some(byte) { bytes[at] = byte } else { bytes.truncate(at) }
  bytes
}

test "a damaged day is refused or planned, and never panics" (position: u16, new_byte: u8?) {
  report = plan(Depot.from_json(damaged(written_day, position, new_byte))) catch _ { return }
  expect report_text(report).ends_with(" uncovered\n")
}

test "damaged cards are refused or judged, and never panic" (position: u16, new_byte: u8?) {
  cards = duties.read_cards(damaged(written_cards, position, new_byte)) catch _ { return }
  report = duties.plan_around(Depot.from_json(written_day), cards, Effort { rounds: 1 }) catch _ {
    return
  }

  expect report_text(report).ends_with(" new\n")
}
