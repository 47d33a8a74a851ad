import ./depot { Terms }
import ./samples { duty_text, hourly, network_of, usual_terms }

test "only a draft that isn't legal is broken up into its legs" {
  network = network_of([hourly(5, 7), "05:00 Depot, 08:00 North, 10:00 Depot"])
  too_long = Piece { ..network.legs[2], end: network.legs[3].end }
  drafts = break_up_illegal(network, [[], network.legs[..2], [too_long]])
  expect drafts.map(draft => duty_text(network, draft)) == [
    "0: 05:00 Depot, 06:00 North + 0: 06:00 North, 07:00 Depot",
    "1: 05:00 Depot, 08:00 North",
    "1: 08:00 North, 10:00 Depot",
  ]
}

test "the legs of a broken draft stay together for as long as they make a legal duty" {
  network = network_of([hourly(5, 11)])
  drafts = break_up_illegal(network, [joined([], network.legs)])
  expect drafts.map(draft => duty_text(network, draft))
    == ["0: 05:00 Depot, 09:00 North", "0: 09:00 North, 11:00 Depot"]
}

test "work that no legal draft has is gathered into one draft for each stretch" {
  network = network_of([hourly(5, 10)], Terms { ..usual_terms, max_span: 80 })
  [first, second, third, fourth, last] = copy network.legs else panic("there are five legs")
  drafts = gather_illegal(network, [[third], [], [first], [second, fourth], [last]])
  expect drafts.map(draft => duty_text(network, draft))
    == ["0: 05:00 Depot, 06:00 North", "0: 09:00 North, 10:00 Depot", "0: 06:00 North, 09:00 North"]
}
