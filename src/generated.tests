// Depots for the tests, each drawn from a seed. Their relief stops are Depot, North and South.
import random
import ./clock { Time }
import ./depot { Call, Depot, Terms, Tram, Walk, Working }
import ./samples { depot_of, usual_terms }

const stop_names: List<Text> = ["Depot", "Depot", "North", "North", "South", "Beach"]

// Times are on a coarse grid, give or take a minute, so that ties and near misses are common.
fn some_minutes(edit rng: random.Rng, low: Int, high: Int) -> Int {
  rng.between(low / 10, high / 10) * 10 + Int(rng.chance(0.2))
}

// Has up to `max_trams` trams, with up to `max_calls` calls in each working.
pub fn some_depot(
  seed: Int,
  max_trams: Int = 4,
  max_calls: Int = 7,
  has_mess_room: Bool = false,
) -> Depot {
  var rng = random.new(seed), walks = List<Walk>()
  pairs = [("Depot", "North"), ("South", "Depot"), ("North", "South"), ("Depot", "South")]
  for (from, to) in pairs[..rng.between(2, 4)] {
    walks.push(Walk { from, to, minutes: some_minutes(edit rng, 0, 40) })
  }

  terms = Terms {
    max_continuous_driving: some_minutes(edit rng, 60, 270),
    min_meal: some_minutes(edit rng, 10, 50),
    max_without_meal: some_minutes(edit rng, 90, 300),
    max_span: some_minutes(edit rng, 120, 700),
    sign_on: some_minutes(edit rng, 0, 20),
    sign_off: some_minutes(edit rng, 0, 10),
    min_paid: some_minutes(edit rng, 0, 300),
  }

  trams = List.filled_by(rng.between(1, max_trams), at => some_tram(edit rng, "T{at}", max_calls))
  mess_room = some_mess_room(seed, has_mess_room)
  Depot { name: "Depot", relief_stops: ["North", "South"], mess_room, walks, terms, trams }
}

pub fn some_mess_room(seed: Int, is_wanted: Bool = true) -> Text? {
  if is_wanted { ["North", "South", "Depot"][seed.floor_mod(3)] } else { none }
}

fn some_tram(edit rng: random.Rng, name: Str, max_calls: Int) -> Tram {
  var workings = List<Working>(), time = 0, stop = stop_names[rng.below(stop_names.size)]
  for _ in 0..rng.between(0, 3) {
    if rng.chance(0.7) { time += some_minutes(edit rng, 0, 150) }
    var calls: List<Call> = [Call { time: Time { minutes: time }, stop }]
    for _ in 1..rng.between(2, max_calls) {
      time += some_minutes(edit rng, 0, 90)
      stop = stop_names[rng.below(stop_names.size)]
      calls.push(Call { time: Time { minutes: time }, stop })
    }

    workings.push(calls)
  }

  Tram { name, workings }
}

// Each tram leaves the depot, calls a few times at a relief stop that's far from it, and runs in.
pub fn some_far_depot(seed: Int, has_mess_room: Bool) -> Depot {
  var rng = random.new(seed)
  trams = List.filled_by(rng.between(2, 3), _ => {
    var minutes = rng.between(360, 600), calls = "{Time { minutes }} Depot"
    for _ in 0..rng.between(2, 3) {
      minutes += rng.between(40, 200)
      calls += ", {Time { minutes }} South"
    }

    "{calls}, {Time { minutes: minutes + rng.between(40, 120) }} Depot"
  })

  var depot = depot_of(trams.map(tram => tram[..]), Terms { ..usual_terms, max_span: 720 })
  depot.walks[1].minutes = rng.between(80, 130)
  depot.mess_room = some_mess_room(seed, has_mess_room)
  depot
}
