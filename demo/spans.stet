// Uses the library to ask how many drivers a longer span would save the depot.
import /src/cards { Report }
import /src/depot { Depot }
import /src/network { Network }
import /src/roster { plan }

const day: [u8] = embed "brunswick.json"

fn main() {
  var brunswick = Depot.from_json(day)
  for hours in [8, 10, 13] {
    brunswick.terms.max_span = hours * 60
    network = Network(brunswick)
    report = Report(network, plan(network))
    Console.print("a span of {hours} hours takes {report.cards.size} duties")
  }
}
