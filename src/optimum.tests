// Compares the planner with a search of every possible roster, on very small depots.
import random
import ./audit { some_depot, with_some_mess_room }
import ./clock { Time }
import ./depot { Depot, Terms }
import ./legal { is_legal }
import ./network { Network }
import ./pieces { Piece }
import ./roster { plan }
import ./samples { depot_of, usual_terms }
import ./swapping { Effort }

// Returns the fewest minutes that can be left uncovered, and the fewest duties that can do it. A
// set of legs is written as the bits of a number.
fn optimum(network: Network) -> (Int, Int) {
  legs = network.legs.sorted_by(leg => leg.start.time)
  is_duty = List.filled_by(1 << legs.size, set => {
    var pieces = List<Piece>()
    for at, leg in legs {
      if ((set >> at) & 1) == 1 { pieces.push(leg) }
    }

    is_legal(network, pieces)
  })

  var best: List<(Int, Int)> = [(0, 0)]
  for at, leg in legs {
    // These are the sets whose last leg is this one. It's uncovered, or in one of their duties.
    for set in (1 << at)..(2 << at) {
      (uncovered, duties) = best[set - (1 << at)]
      var least = (uncovered + leg.minutes(), duties), duty = set
      while duty >= (1 << at) {
        rest = best[set - duty]
        if is_duty[duty] and (rest.0, rest.1 + 1) < least { least = (rest.0, rest.1 + 1) }
        duty = (duty - 1) & set
      }

      best.push(least)
    }
  }

  best[best.size - 1]
}

// The search is a heuristic, which missed the optimum on about 1 in 400 of 10,000 such depots.
test "99 in 100 small depots get the least uncovered work and the fewest duties" {
  set_time_limit(120s)
  var tried = 0, missed = 0
  for seed in 0..2000 {
    network = Network(some_depot(seed, max_trams: 3, max_calls: 4))
    if not 3 <= network.legs.size <= 10 { continue }
    roster = plan(network, Effort { rounds: 50 })
    found = (roster.uncovered.sum(work => work.piece.minutes()), roster.duties.size)
    best = optimum(network)
    expect found >= best
    tried += 1
    missed += Int(found != best)
  }

  expect tried > 1000 and missed * 100 <= tried
}

// Each tram leaves the depot, calls a few times at a relief stop that's far from it, and runs in.
fn some_far_depot(seed: Int) -> Depot {
  var rng = random.new(seed)
  trams = List.filled_by(rng.between(2, 3), _ => {
    var minutes = rng.between(360, 600), calls = "{Time { minutes }} Depot"
    for _ in 0..rng.between(2, 3) {
      minutes += rng.between(40, 200)
      calls += ", {Time { minutes }} South"
    }

    "{calls}, {Time { minutes: minutes + rng.between(40, 120) }} Depot"
  })

  var depot = depot_of(trams.map(tram => tram[..]), Terms { ..usual_terms, max_span: 720 })
  depot.walks[1].minutes = rng.between(80, 130)
  if seed % 4 == 0 { with_some_mess_room(depot, seed) } else { depot }
}

fn minutes_uncovered(network: Network, effort: Effort) -> Int {
  plan(network, effort).uncovered.sum(work => work.piece.minutes())
}

test "where a relief stop is far away, swapping covers all that can be on 99 days in 100" {
  set_time_limit(120s)
  var tried = 0, missed = 0
  for seed in 0..500 {
    network = Network(some_far_depot(seed))
    (least, _) = optimum(network)
    if minutes_uncovered(network, Effort { rounds: 0 }) == least { continue }
    tried += 1
    missed += Int(minutes_uncovered(network, Effort {}) > least)
  }

  expect tried > 150 and missed * 100 <= tried
}
