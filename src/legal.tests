import random
import ./generated { some_depot }
import ./samples { network_of }

// The terms are 4h00 of driving and 5h00 of work without a meal of 40 minutes, in a span of 10h00.
fn allows(pieces: [Str]) -> Bool {
  network = network_of(pieces)
  is_legal(network, network.legs)
}

test "a duty has some work, and changes only at relief stops" {
  expect not allows([])
  expect allows(["05:00 North, 06:00 South"])
  expect not allows([each("05:00 North, 06:00 Beach", "05:00 Beach, 06:00 North")])
}

test "a driver has time to walk, to the minute" {
  expect allows(["05:00 Depot, 06:00 North", "06:25 South, 07:00 Depot"])
  expect not allows(["05:00 Depot, 06:00 North", "06:24 South, 07:00 Depot"])
  expect allows(["05:00 Depot, 06:00 North", "06:00 North, 07:00 Depot"])
  expect not allows(["06:00 North, 07:00 North", "05:00 North, 06:00 North"])
}

test "a short wait doesn't restart the driving limit" {
  expect allows(["05:00 Depot, 09:00 Depot"])
  expect not allows(["05:00 Depot, 09:01 Depot"])
  expect allows(["05:00 Depot, 07:00 North", "07:39 North, 09:39 Depot"])
  expect not allows(["05:00 Depot, 07:00 North", "07:39 North, 09:40 Depot"])
  expect allows(["05:00 Depot, 07:00 North", "07:40 North, 11:40 Depot"])
}

test "walking doesn't count toward a meal" {
  expect allows(["05:00 Depot, 09:00 North", "10:05 South, 14:00 Depot"])
  expect not allows(["05:00 Depot, 09:00 North", "10:04 South, 14:00 Depot"])
}

test "signing on and off, waiting and walking all count as work without a meal" {
  expect allows(["05:00 South, 07:00 North", "07:30 North, 09:25 Depot"])
  expect not allows(["05:00 South, 07:00 North", "07:30 North, 09:26 Depot"])
  expect allows([
    "05:00 South, 07:00 North",
    "07:30 North, 09:10 Depot",
    "11:00 South, 12:00 Depot",
  ])
  expect not allows([
    "05:00 South, 07:00 North",
    "07:30 North, 09:11 Depot",
    "11:00 South, 12:00 Depot",
  ])
}

test "the span runs from signing on to signing off" {
  expect allows(["05:00 North, 08:00 Depot", "12:00 Depot, 14:20 South"])
  expect not allows(["05:00 North, 08:00 Depot", "12:00 Depot, 14:21 South"])
}

fn overrun_of(pieces: [Str]) -> Int {
  network = network_of(pieces)
  overrun(network, network.legs)
}

test "an overrun adds up the minutes by which each rule is missed" {
  expect overrun_of(["05:00 Depot, 06:00 North", "06:22 South, 07:00 Depot"]) == 3
  expect overrun_of(["05:00 Depot, 09:07 Depot", "10:00 Depot, 14:02 Depot"]) == 7 + 2
  expect overrun_of(["05:00 South, 07:00 North", "07:30 North, 09:30 Depot"]) == 5
  expect overrun_of(["05:00 North, 09:01 Depot", "12:00 Depot, 14:30 South"]) == 1 + 10
}

test "pieces between relief stops have no overrun exactly when they're legal" (seed: Int) {
  network = Network(some_depot(seed, has_mess_room: each(false, true)))
  legs = network.legs.filter(leg => has_relief_ends(network, leg))
  var rng = random.new(seed)
  for count in 1..=min(legs.size, 5) {
    pieces = rng.sample(legs, count).sorted_by(leg => leg.start.time)
    expect (overrun(network, pieces) == 0) == is_legal(network, pieces)
  }
}
