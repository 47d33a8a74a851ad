import ./samples { duty_text, hourly, network_of }

// Two drivers each have a whole tram, from 05:00 to 09:00, and then trade between two times.
fn traded(from: Int, until: Int) -> (Text, Text) {
  network = network_of([hourly(5, 9), hourly(5, 9)])
  legs = network.legs
  (one, other) = exchange(legs, joined([], legs[..4]), joined([], legs[4..]), from, until)
  (duty_text(network, one), duty_text(network, other))
}

test "a trade cuts pieces at the next relief stop" {
  expect traded(5 * 60 + 1, 7 * 60)
    == (
      "0: 05:00 Depot, 06:00 North + 1: 06:00 North, 07:00 North + 0: 07:00 North, 09:00 Depot",
      "1: 05:00 Depot, 06:00 North + 0: 06:00 North, 07:00 North + 1: 07:00 North, 09:00 Depot",
    )
}

test "a trade may take whole pieces" {
  expect traded(5 * 60, 9 * 60) == ("1: 05:00 Depot, 09:00 Depot", "0: 05:00 Depot, 09:00 Depot")
}

test "a trade that includes no relief stop leaves the pieces whole" {
  expect traded(6 * 60 + 1, 7 * 60)
    == ("0: 05:00 Depot, 09:00 Depot", "1: 05:00 Depot, 09:00 Depot")
}

test "a trade between neighbours on a tram moves their handover" {
  network = network_of([hourly(5, 9)])
  legs = network.legs
  (one, other) = exchange(legs, joined([], legs[..2]), joined([], legs[2..]), 7 * 60, 8 * 60)
  expect duty_text(network, one) == "0: 05:00 Depot, 08:00 North"
  expect duty_text(network, other) == "0: 08:00 North, 09:00 Depot"
}
