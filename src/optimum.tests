// Compares the planner with a search of every possible roster, on very small depots.
import ./exhaustive { optimum }
import ./generated { some_depot, some_far_depot }
import ./network { Network }
import ./roster { plan }
import ./swapping { Effort }

// The search is a heuristic, which missed the optimum on about 1 in 400 of 10,000 such depots.
test "99 in 100 small depots get the least uncovered work and the fewest duties" {
  set_time_limit(120s)
  var tried = 0, missed = 0
  for seed in 0..2000 {
    network = Network(some_depot(seed, max_trams: 3, max_calls: 4))
    if not 3 <= network.legs.size <= 10 { continue }
    roster = plan(network, Effort { rounds: 50 })
    found = (roster.uncovered.sum(work => work.piece.minutes()), roster.duties.size)
    best = optimum(network)
    expect found >= best
    tried += 1
    missed += Int(found != best)
  }

  expect tried > 1000 and missed * 100 <= tried
}

fn minutes_uncovered(network: Network, effort: Effort) -> Int {
  plan(network, effort).uncovered.sum(work => work.piece.minutes())
}

test "where a relief stop is far away, swapping covers all that can be on 99 days in 100" {
  set_time_limit(120s)
  var tried = 0, missed = 0
  for seed in 0..500 {
    network = Network(some_far_depot(seed, has_mess_room: seed % 4 == 0))
    (least, _) = optimum(network)
    if minutes_uncovered(network, Effort { rounds: 0 }) == least { continue }
    tried += 1
    missed += Int(minutes_uncovered(network, Effort {}) > least)
  }

  expect tried > 150 and missed * 100 <= tried
}
