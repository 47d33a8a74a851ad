import ./depot { Terms }
import ./samples { network_of, usual_terms }

fn paid(pieces: [Str], terms: Terms = usual_terms) -> Int {
  network = network_of(pieces, terms)
  paid_minutes(network, network.legs)
}

test "signing on and off, walks and short waits are paid" {
  expect paid(["05:00 North, 06:00 South"]) == 10 + 5 + 60 + 20 + 5
  expect paid(["05:00 Depot, 06:00 North", "07:04 South, 08:00 Depot"]) == 10 + 180 + 5
}

test "one meal of the shortest length is unpaid, however long and many the breaks are" {
  expect paid(["05:00 Depot, 06:00 North", "07:05 South, 08:00 Depot"]) == 195 - 40
  expect paid(["05:00 Depot, 06:00 Depot", "08:00 Depot, 09:00 Depot", "11:00 Depot, 12:00 Depot"])
    == 435 - 40
}

test "a short duty is made up to the minimum" {
  expect paid(["05:00 Depot, 06:00 Depot"], Terms { ..usual_terms, min_paid: 240 }) == 240
  expect paid(["05:00 Depot, 09:00 Depot"], Terms { ..usual_terms, min_paid: 240 }) == 255
}
