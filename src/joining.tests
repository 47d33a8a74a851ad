import ./depot { Terms }
import ./samples { duty_text, hourly, network_of, usual_terms }

fn drafts_for(trams: [Str], terms: Terms = usual_terms) -> List<Text> {
  network = network_of(trams, terms)
  join(network, network.legs).map(draft => duty_text(network, draft))
}

test "a piece goes to the driver who has waited least, and has had a meal" {
  expect drafts_for([
    "10:00 North, 13:00 Depot",
    "05:00 Depot, 08:00 North",
    "06:00 Depot, 09:00 North",
    "06:30 Depot, 09:30 North",
  ])
    == [
      "1: 05:00 Depot, 08:00 North",
      "2: 06:00 Depot, 09:00 North + 0: 10:00 North, 13:00 Depot",
      "3: 06:30 Depot, 09:30 North",
    ]
}

test "only a draft that isn't legal is broken up into its legs" {
  network = network_of([hourly(5, 7), "05:00 Depot, 08:00 North, 10:00 Depot"])
  too_long = Piece { ..network.legs[2], end: network.legs[3].end }
  drafts = break_up_illegal(network, [[], network.legs[..2], [too_long]])
  expect drafts.map(draft => duty_text(network, draft)) == [
    "0: 05:00 Depot, 06:00 North + 0: 06:00 North, 07:00 Depot",
    "1: 05:00 Depot, 08:00 North",
    "1: 08:00 North, 10:00 Depot",
  ]
}

test "the legs of a broken draft stay together for as long as they make a legal duty" {
  network = network_of([hourly(5, 11)])
  drafts = break_up_illegal(network, [joined([], network.legs)])
  expect drafts.map(draft => duty_text(network, draft))
    == ["0: 05:00 Depot, 09:00 North", "0: 09:00 North, 11:00 Depot"]
}

test "a driver who stays on a tram has one piece" {
  expect drafts_for(["05:00 Depot, 06:00 North, 07:00 Depot"]) == ["0: 05:00 Depot, 07:00 Depot"]
}

test "two pieces that are too far from the depot to be worked alone can make a duty" {
  terms = Terms { ..usual_terms, max_without_meal: 250 }
  expect drafts_for(["05:00 Depot, 09:00 South", "09:40 South, 13:40 Depot"], terms)
    == ["0: 05:00 Depot, 09:00 South + 1: 09:40 South, 13:40 Depot"]
}

test "work that no legal draft has is gathered into one draft for each stretch" {
  network = network_of([hourly(5, 10)], Terms { ..usual_terms, max_span: 80 })
  [first, second, third, fourth, last] = copy network.legs else panic("there are five legs")
  drafts = gather_illegal(network, [[third], [], [first], [second, fourth], [last]])
  expect drafts.map(draft => duty_text(network, draft))
    == ["0: 05:00 Depot, 06:00 North", "0: 09:00 North, 10:00 Depot", "0: 06:00 North, 09:00 North"]
}
