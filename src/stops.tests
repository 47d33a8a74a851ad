import ./depot { Terms }
import ./samples { depot_of }

// The relief stops are Depot, North and South, which get the numbers 0, 1 and 2.
fn stops_with(walks: [(Str, Str, Minutes)]) -> Stops {
  Stops(Depot {
    name: "Depot",
    relief_stops: ["North", "Depot", "South", "North"],
    walks: walks.map(((from, to, minutes)) => Walk { from, to, minutes }),
    terms: Terms { max_continuous_driving: 1, min_meal: 1, max_without_meal: 1, max_span: 1 },
    trams: [],
  })
}

test "a walk holds both ways, and an unlisted one goes by way of the depot" {
  stops = stops_with([("Depot", "North", 5), ("South", "Depot", 12)])
  expect stops.walks == [[0, 5, 12], [5, 0, 17], [12, 17, 0]]
}

test "each direction may have its own time" {
  stops = stops_with([("Depot", "North", 5), ("North", "Depot", 8), ("South", "Depot", 12)])
  expect stops.walks == [[0, 5, 12], [8, 0, 20], [12, 17, 0]]
}

test "a listed time stands, even if it would be quicker by way of the depot" {
  stops = stops_with([("Depot", "North", 5), ("Depot", "South", 5), ("North", "South", 30)])
  expect stops.walk(2, 1) == 30
}

test "a repeated walk and a table's diagonal are accepted" {
  stops = stops_with([
    ("Depot", "North", 5),
    ("Depot", "North", 5),
    ("Depot", "South", 7),
    ("South", "South", 0),
  ])
  expect stops.walk(1, 2) == 12
}

test "walks that are missing or unclear are refused" {
  expect stops_with([("Depot", "North", 5)]) fails WalkProblem.none_to_depot("South")
  expect stops_with([("Depot", "Nroth", 5)]) fails WalkProblem.not_relief_stop("Nroth")
  expect stops_with([("North", "North", 2)]) fails WalkProblem.to_itself("North")
  expect stops_with([("Depot", "North", 5), ("Depot", "North", 6)]) fails WalkProblem.two_times(
    "Depot",
    "North",
  )
}

fn mess_room_at(name: Text?) -> Stop? {
  Stops(Depot { ..depot_of(["05:00 Depot, 06:00 Beach"]), mess_room: name }).mess_room
}

test "the mess room may be at the depot or at any relief stop" {
  expect mess_room_at("Depot") == depot_stop and mess_room_at("South") == 2
  expect mess_room_at(none) is none
}

test "a mess room anywhere else is refused, even if a tram calls there" {
  name: Text = each("Beach", "Canteen", "north", "")
  expect mess_room_at(name) fails WalkProblem.unknown_mess_room(_)
}
