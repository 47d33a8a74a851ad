// The proofs stop at the report, so these tests read its text and its JSON back.
import json
import ./cards { Activity, DropReason, report_of }
import ./clock { Time }
import ./generated { some_depot }
import ./network { Network }
import ./roster { Reason, plan }
import ./samples { written_drive }
import ./swapping { Effort }

fn some_report(seed: Int) -> Report {
  network = Network(some_depot(seed))
  report_of(network, plan(network, Effort { rounds: 1 }))
}

fn columns_of(line: Str) -> List<Str> {
  line.split_text("  ").map(column => column.trim()).filter(column => not column.is_empty())
}

// Reads "7h36".
fn read_length(text: Str) -> Int {
  (hours, some(minutes)) = text.cut('h') else panic("a length has an h")
  expect minutes.size == 2
  (hours.to_int() else panic("not hours")) * 60 + (minutes.to_int() else panic("not minutes"))
}

// Reads "05:00-06:00". Either time may begin with a minus.
fn read_times(text: Str) -> (Time, Time) {
  dash = (text.find(':') else panic("a time has a colon")) + 3
  start = Time.read(text[..dash]) else panic("not a start")
  (start, Time.read(text[dash + 1..]) else panic("not an end"))
}

// Reads "North to South", or "North" for both.
fn read_places(text: Str) -> (Str, Str) {
  (from, to) = text.cut_text(" to ")
  (from, to else from)
}

fn read_step(line: Str) -> Step {
  [times, doing, places] = columns_of(line) else panic("a step has three columns")
  ((start, end), (from, to)) = (read_times(times), read_places(places))
  tram = doing.strip_prefix("drive ")
  name = if tram is none { doing.replace(" ", "_") } else { "drive" }
  Step { activity: Activity.from_name(name) else panic("no such step"), tram, start, from, end, to }
}

fn read_card(lines: [Str]) -> Card {
  ["Duty", number, paid, "paid,", driving, "driving"] =
    lines[0].words().list() else panic("no heading")
  Card {
    number: number.trim_suffix(":").to_int() else panic("not a number"),
    paid_minutes: read_length(paid),
    driving_minutes: read_length(driving),
    steps: lines[1..].map(read_step),
  }
}

table read_reason(text: Str) -> Reason? {
  "it starts or ends where drivers can't change" => :no_relief_stop
  "it runs too long between relief stops for one driver" => :too_long
  "no duty was found with time to get to it and back" => :no_duty_found
  else => none
}

fn read_uncovered(line: Str) -> UncoveredWork {
  [times, tram, places, reason] = columns_of(line) else panic("uncovered work has four columns")
  ((start, end), (from, to)) = (read_times(times), read_places(places))
  UncoveredWork { tram, start, from, end, to, reason: read_reason(reason) else panic("no reason") }
}

test "the text says all that the report does, and its last line adds it up" (seed: Int) {
  report = some_report(seed)
  text = report_text(report)
  sections = text.split_text("\n\n").map(section => section.lines())
  var shown = Report { cards: [], uncovered: [] }
  for lines in sections[..sections.size - 1] {
    if lines[0] == "Uncovered work" {
      shown.uncovered.append(lines[1..].map(read_uncovered))
    } else {
      shown.cards.push(read_card(lines))
    }
  }

  expect shown == report

  [count, _, paid, "paid,", driving, "driving,", uncovered, "uncovered"] =
    sections[sections.size - 1][0].words().list() else panic("no summary")
  expect count.to_int() == shown.cards.size
  expect read_length(paid) == shown.cards.sum(card => card.paid_minutes)
  expect read_length(driving) == shown.cards.sum(card => card.driving_minutes)
  expect read_length(uncovered)
    == shown.uncovered.sum(work => work.end.minutes - work.start.minutes)
}

test "the JSON reads back as the same report" (seed: Int) {
  report = some_report(seed)
  expect json.decode_strict<Report>(json.encode(report)) == report
}

test "dropped duties come before uncovered work, each with its reason" {
  drive = written_drive("T\u{1b}\n2: 10:05 D, 13:00 A")
  var dropped = List.filled_by(6, at => DroppedDuty { number: at + 7, reason: DropReason.all[at] })
  dropped[0].drive = drive
  dropped[5].other_duty = 3
  Drive { start, from, end, to, .. } = copy drive
  work = UncoveredWork { tram: "T1", start, from, end, to, reason: :too_long }
  expect report_text(Report { cards: [], dropped, uncovered: [work] }) == """
    Dropped duties
      Duty 7   its drive T\u{fffd}\u{fffd}2 10:05-13:00 from D to A isn't in the timetable
      Duty 8   its drives overlap, or leave too little time to walk between them
      Duty 9   it has too much driving without a meal
      Duty 10  it's at work for too long without a meal
      Duty 11  it's too long from signing on to signing off
      Duty 12  some of its work is already driven by duty 3

    Uncovered work
      10:05-13:00  T1  D to A  it runs too long between relief stops for one driver

    0 duties: 0h00 paid, 0h00 driving, 2h55 uncovered
    0 kept, 6 dropped, 0 new

    """
}
