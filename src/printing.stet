// A report as plain text.
import unicode { format_table }
import ./cards { Card, Report, Step, UncoveredWork }
import ./clock { length_text }

pub fn report_text(report: Report) -> Text {
  var sections = report.cards.map(card_text)
  if not report.uncovered.is_empty() {
    sections.push("Uncovered work\n" + indented_table(report.uncovered.map(uncovered_row)))
  }

  sections.push(summary(report))
  sections.join("\n")
}

fn card_text(card: Card) -> Text {
  heading = "Duty {card.number}: {hours_text(card.paid_minutes, card.driving_minutes)}\n"
  heading + indented_table(card.steps.map(step_row))
}

fn step_row(step: Step) -> List<Text> {
  tram = if step.tram is some(name) { " {name}" } else { "" }
  place = if step.activity is :walk | :drive { "{step.from} to {step.to}" } else { step.from }
  ["{step.start}-{step.end}", "{step.activity.label}{tram}", place]
}

fn uncovered_row(work: UncoveredWork) -> List<Text> {
  ["{work.start}-{work.end}", work.tram, "{work.from} to {work.to}", work.reason.explanation]
}

fn summary(report: Report) -> Text {
  duties = report.cards.size.with_noun("duty", "duties")
  hours = hours_text(report.paid_minutes(), report.driving_minutes())
  "{duties}: {hours}, {length_text(report.uncovered_minutes())} uncovered\n"
}

fn hours_text(paid_minutes: Int, driving_minutes: Int) -> Text {
  "{length_text(paid_minutes)} paid, {length_text(driving_minutes)} driving"
}

// Every name goes through this table, which replaces any control characters in it.
fn indented_table(rows: [List<Text>]) -> Text {
  format_table(rows, []).lines().map(line => "  {line}\n").join("")
}
