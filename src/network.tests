import ./samples { depot_of, piece_text }

fn legs_of(tram: Str) -> List<Text> {
  network = Network(depot_of([tram]))
  network.legs.map(leg => piece_text(network, leg))
}

test "a working is divided at its relief stops, and nowhere else" {
  expect legs_of("05:00 Depot, 05:10 North, 05:40 Beach, 06:10 North, 06:20 Depot")
    == ["0: 05:00 Depot, 05:10 North", "0: 05:10 North, 06:10 North", "0: 06:10 North, 06:20 Depot"]
}

test "a tram that stands between workings needs a driver, unless it's in the depot" {
  expect legs_of("05:00 Depot, 05:30 Beach; 05:45 Beach, 06:15 Depot")
    == ["0: 05:00 Depot, 06:15 Depot"]
  expect legs_of("05:00 Depot, 05:30 North; 05:45 North, 06:15 Depot")[1]
    == "0: 05:30 North, 05:45 North"
  expect legs_of("07:00 Depot, 09:00 Depot; 16:00 Depot, 18:00 Depot")
    == ["0: 07:00 Depot, 09:00 Depot", "0: 16:00 Depot, 18:00 Depot"]
}

test "calls in the same minute make no empty legs" {
  expect legs_of("05:00 Depot, 05:00 North, 06:00 North, 06:00 South, 07:00 North, 07:00 Depot")
    == ["0: 05:00 Depot, 06:00 North", "0: 06:00 North, 07:00 Depot"]
  expect legs_of("05:00 Depot, 05:00 Depot").is_empty()
}

test "a run begins and ends at the outermost relief stop in its first and last minute" {
  expect legs_of("05:00 Beach, 05:00 South, 05:00 North, 07:00 North, 07:00 South, 07:00 Beach")
    == ["0: 05:00 South, 07:00 South"]
  expect legs_of("05:00 Beach, 05:00 Beach; 05:00 Beach, 05:00 North, 07:00 Beach")
    == ["0: 05:00 North, 07:00 Beach"]
}

test "a day that no tram could run is refused" {
  expect legs_of("23:50 Depot, 00:10 North") fails TramProblem.runs_backward("0", _, _)
  expect legs_of(
    "05:00 Depot, 07:00 Depot; 06:00 Depot, 08:00 Depot"
  ) fails TramProblem.runs_backward("0", _, _)
  expect legs_of("05:00 Depot, 06:00 North; 07:00 Depot, 08:00 Depot") fails TramProblem.jumps(
    "0",
    "North",
    "Depot",
    _,
  )
  expect legs_of(
    each("-00:10 Depot, 01:00 Depot", "99:00 Depot, 100:00 Depot")
  ) fails TramProblem.outside_day("0", _)
}

test "two trams can't share a name" {
  var twins = depot_of(["05:00 Depot, 06:00 Depot", "07:00 Depot, 08:00 Depot"])
  twins.trams[1].name = "0"
  expect Network(twins) fails TramProblem.listed_twice("0")
}
