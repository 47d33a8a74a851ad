import ./samples { hourly, network_of, piece_text, usual_terms }

fn pieces_of(trams: [Str], terms: Terms = usual_terms) -> List<Text> {
  network = network_of(trams, terms)
  cut(network, network.legs, each(Awkwardness.all)).map(piece => piece_text(network, piece))
}

test "a nineteen-hour day is cut into even pieces within the driving limit" {
  expect pieces_of([hourly(5, 24)]) == [
    "0: 05:00 Depot, 08:00 North",
    "0: 08:00 North, 12:00 North",
    "0: 12:00 North, 16:00 North",
    "0: 16:00 North, 20:00 North",
    "0: 20:00 North, 24:00 Depot",
  ]
}

test "a piece doesn't run across a stay in the depot, or on to another tram" {
  expect pieces_of(["{hourly(5, 6)}; {hourly(7, 8)}", hourly(8, 9)])
    == ["0: 05:00 Depot, 06:00 Depot", "0: 07:00 Depot, 08:00 Depot", "1: 08:00 Depot, 09:00 Depot"]
}

test "an even cut is passed over if the walk from it would delay a meal" {
  terms = Terms { ..usual_terms, max_without_meal: 210 }
  expect pieces_of(["05:00 Depot, 08:00 South, 08:05 North, 11:00 Depot"], terms)
    == ["0: 05:00 Depot, 08:05 North", "0: 08:05 North, 11:00 Depot"]
}

test "work that nobody could drive alone is kept short, or is cut where it needs least help" {
  terms = Terms { ..usual_terms, max_without_meal: 250 }
  network = network_of(["05:00 Depot, 05:10 South, 09:00 South, 09:30 Depot"], terms)
  expect cut(network, network.legs, :length) == network.legs
  expect cut(network, network.legs, :overrun).map(piece => piece_text(network, piece))
    == ["0: 05:00 Depot, 09:00 South", "0: 09:00 South, 09:30 Depot"]
}
