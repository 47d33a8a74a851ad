import ./depot { Terms }
import ./samples { duty_text, hourly, network_of, usual_terms }

fn joined(trams: [Str], terms: Terms = usual_terms) -> List<Text> {
  network = network_of(trams, terms)
  join(network, network.legs).map(draft => duty_text(network, draft))
}

test "a piece goes to the driver who has waited least, and has had a meal" {
  expect joined([
    "10:00 North, 13:00 Depot",
    "05:00 Depot, 08:00 North",
    "06:00 Depot, 09:00 North",
    "06:30 Depot, 09:30 North",
  ])
    == [
      "1: 05:00 Depot, 08:00 North",
      "2: 06:00 Depot, 09:00 North + 0: 10:00 North, 13:00 Depot",
      "3: 06:30 Depot, 09:30 North",
    ]
}

test "only a draft that isn't legal is broken up into its legs" {
  network = network_of([hourly(5, 7), "05:00 Depot, 08:00 North, 10:00 Depot"])
  too_long = Piece { ..network.legs[2], end: network.legs[3].end }
  drafts = break_up_illegal(network, [[], network.legs[..2], [too_long]])
  expect drafts.map(draft => duty_text(network, draft)) == [
    "0: 05:00 Depot, 06:00 North + 0: 06:00 North, 07:00 Depot",
    "1: 05:00 Depot, 08:00 North",
    "1: 08:00 North, 10:00 Depot",
  ]
}

test "a driver who stays on a tram has one piece" {
  expect joined(["05:00 Depot, 06:00 North, 07:00 Depot"]) == ["0: 05:00 Depot, 07:00 Depot"]
}

test "two pieces that are too far from the depot to be worked alone can make a duty" {
  terms = Terms { ..usual_terms, max_without_meal: 250 }
  expect joined(["05:00 Depot, 09:00 South", "09:40 South, 13:40 Depot"], terms)
    == ["0: 05:00 Depot, 09:00 South + 1: 09:40 South, 13:40 Depot"]
}
