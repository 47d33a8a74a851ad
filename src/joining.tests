import ./depot { Terms }
import ./samples { duty_text, network_of, usual_terms }

fn drafts_for(trams: [Str], terms: Terms = usual_terms) -> List<Text> {
  network = network_of(trams, terms)
  join(network, network.legs).map(draft => duty_text(network, draft))
}

test "a piece goes to the driver who has waited least, and has had a meal" {
  expect drafts_for([
    "10:00 North, 13:00 Depot",
    "05:00 Depot, 08:00 North",
    "06:00 Depot, 09:00 North",
    "06:30 Depot, 09:30 North",
  ])
    == [
      "1: 05:00 Depot, 08:00 North",
      "2: 06:00 Depot, 09:00 North + 0: 10:00 North, 13:00 Depot",
      "3: 06:30 Depot, 09:30 North",
    ]
}

test "a driver who stays on a tram has one piece" {
  expect drafts_for(["05:00 Depot, 06:00 North, 07:00 Depot"]) == ["0: 05:00 Depot, 07:00 Depot"]
}

test "two pieces that are too far from the depot to be worked alone can make a duty" {
  terms = Terms { ..usual_terms, max_without_meal: 250 }
  expect drafts_for(["05:00 Depot, 09:00 South", "09:40 South, 13:40 Depot"], terms)
    == ["0: 05:00 Depot, 09:00 South + 1: 09:40 South, 13:40 Depot"]
}
