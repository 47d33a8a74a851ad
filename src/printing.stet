// A report as plain text.
import unicode { format_table }
import ./cards { Card, DroppedDuty, Report, Step, UncoveredWork }
import ./clock { length_text }
import ./given { Drive }

pub fn report_text(report: Report) -> Text {
  var sections = report.cards.map(card_text)
  if report.dropped is some(dropped) and not dropped.is_empty() {
    sections.push("Dropped duties\n" + indented_table(dropped.map(dropped_row)))
  }

  if not report.uncovered.is_empty() {
    sections.push("Uncovered work\n" + indented_table(report.uncovered.map(uncovered_row)))
  }

  sections.push(summary(report) + keeping_summary(report))
  sections.join("\n")
}

fn card_text(card: Card) -> Text {
  mark = if card.changed == true {
    " (kept, changed)"
  } else if card.kept == true {
    " (kept)"
  } else {
    ""
  }

  heading = "Duty {card.number}: {hours_text(card.paid_minutes, card.driving_minutes)}{mark}\n"
  heading + indented_table(card.steps.map(step_row))
}

fn step_row(step: Step) -> List<Text> {
  tram = if step.tram is some(name) { " {name}" } else { "" }
  place = if step.activity is :walk | :drive { "{step.from} to {step.to}" } else { step.from }
  ["{step.start}-{step.end}", "{step.activity.label}{tram}", place]
}

fn dropped_row(duty: DroppedDuty) -> List<Text> {
  reason: Text = match duty.reason {
    :not_in_timetable => "{duty.drive.map(drive_text) else "a drive"} isn't in the timetable"
    :no_time_to_walk => "its drives overlap, or leave too little time to walk between them"
    :too_much_driving => "it has too much driving without a meal"
    :late_meal => "it's at work for too long without a meal"
    :over_span => "it's too long from signing on to signing off"
    :already_driven => {
      other = if duty.other_duty is some(number) { "duty {number}" } else { "another duty" }
      "some of its work is already driven by {other}"
    }
  }

  ["Duty {duty.number}", reason]
}

fn drive_text(drive: Drive) -> Text {
  "its drive {drive.tram} {drive.start}-{drive.end} from {drive.from} to {drive.to}"
}

fn uncovered_row(work: UncoveredWork) -> List<Text> {
  ["{work.start}-{work.end}", work.tram, "{work.from} to {work.to}", work.reason.explanation]
}

fn summary(report: Report) -> Text {
  duties = report.cards.size.with_noun("duty", "duties")
  hours = hours_text(report.paid_minutes(), report.driving_minutes())
  "{duties}: {hours}, {length_text(report.uncovered_minutes())} uncovered\n"
}

fn keeping_summary(report: Report) -> Text {
  dropped = report.dropped else return ""
  kept = report.cards.count(card => card.kept == true)
  "{kept} kept, {dropped.size} dropped, {report.cards.size - kept} new\n"
}

fn hours_text(paid_minutes: Int, driving_minutes: Int) -> Text {
  "{length_text(paid_minutes)} paid, {length_text(driving_minutes)} driving"
}

// Every name goes through this table, which replaces any control characters in it.
fn indented_table(rows: [List<Text>]) -> Text {
  format_table(rows, []).lines().map(line => "  {line}\n").join("")
}
