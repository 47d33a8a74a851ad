// Uses the library to ask how many drivers a longer span would save the depot.
import duties { Depot }

const day: [u8] = embed "brunswick.json"

fn main() {
  var brunswick = Depot.from_json(day)
  for hours in [8, 10, 13] {
    brunswick.terms.max_span = hours * 60
    report = duties.plan(brunswick)
    Console.print("a span of {hours} hours takes {report.cards.size} duties")
  }
}
