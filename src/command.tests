// Helpers for the tests of the command, which run the real main on a simulated machine.
import json
import server/scenarios { CommandResult, run_command, write_file }
import ./cards { Activity, Report }
import ./depot { Depot, Terms, Walk }
import ./main
import ./samples { tram_of, usual_terms, written_drive }

pub const long_span = Terms { ..usual_terms, max_span: 720 }

// The depot is D, and the relief stops A and B are 10 and 15 minutes' walk from it. Trams are
// written as for `depot_of`, and are named T1, T2 and so on.
pub fn day_of(trams: [Str], terms: Terms = usual_terms) -> Depot {
  Depot {
    name: "D",
    relief_stops: ["A", "B"],
    walks: [
      Walk { from: "D", to: "A", minutes: 10 },
      Walk { from: "D", to: "B", minutes: 15 },
      Walk { from: "A", to: "B", minutes: 6 },
    ],
    terms,
    trams: List.filled_by(trams.size, at => tram_of("T{at + 1}", trams[at])),
  }
}

// Writes a card as drives alone, each given as "T1: 06:00 D, 08:00 A".
pub fn card_json(number: Int, drives: [Str]) -> Text {
  steps = drives.map(written_drive).map(drive => {
    object = json.object().put("activity", "drive").put("tram", drive.tram)
    object
      .put("start", drive.start)
      .put("from", drive.from)
      .put("end", drive.end)
      .put("to", drive.to)
      .finish()
  })

  "\{\"number\": {number}, \"steps\": [{steps.join(", ")}]}"
}

pub fn cards_json(cards: [Text]) -> Text { "\{\"cards\": [{cards.join(", ")}]}" }

pub fn with_tool(scene: fn()) { scenarios.run(main.main, autostart: false, scene) }

pub fn run_day(depot: Depot, options: Str = "") -> CommandResult {
  run_command("- {options}", input: json.encode(depot))
}

pub fn run_keeping(depot: Depot, cards: Str, options: Str = "") -> CommandResult {
  write_file("cards.json", cards)
  run_day(depot, "--keep cards.json {options}")
}

pub fn refusal(message: Str) -> CommandResult {
  CommandResult { exit_code: 2, stderr: "duties: {message}\n" }
}

// Gives the lines of the text with single spaces, and of the cards' steps only those of some kinds.
pub fn outline(output: CommandResult, shown: [Activity]) -> List<Text> {
  hidden = Activity.all.filter(activity => not shown.has(activity))
  output.stdout.lines()
    .filter(
      line => not line.is_empty() and not hidden.any(step => line.contains("  {step.label} "))
    )
    .map(line => line.words().list().join(" "))
}

pub fn compact_json(output: CommandResult) -> Text { output.stdout.words().list().join("") }

pub fn report_in(output: CommandResult) -> Report { json.decode_strict<Report>(output.stdout) }
