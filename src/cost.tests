import ./samples { network_of }

test "uncovered work outweighs any duties, and a duty any minutes" {
  network = network_of(["05:00 Depot, 06:00 Depot", "05:00 Depot, 10:00 Depot"])
  expect total_cost(network, [[network.legs[0]], [network.legs[1]], []])
    == Cost { uncovered: 300, duties: 1, minutes: 75 + 10 }
  expect Cost { duties: 999, minutes: 999 } < Cost { uncovered: 1 }
  expect Cost { minutes: 99_999 } < Cost { duties: 1 }
}
