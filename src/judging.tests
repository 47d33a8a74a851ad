import ./legal { is_legal }
import ./samples { network_eating_at, network_of, piece_text, written_drive }

const trams: List<Text> = [
  "05:00 Depot, 06:00 North, 06:30 Beach, 07:00 North, 08:00 Depot; 09:00 Depot, 10:00 Beach",
  "05:00 Depot, 06:00 North, 06:00 South, 07:00 North; 07:20 North, 08:00 South, 08:00 Depot",
]

fn found(drive: Str) -> Text? {
  network = network_of(trams.map(tram => tram[..]))
  piece_text(network, try piece_of(network, written_drive(drive)))
}

test "a drive may be any stretch of legs between two relief stops" {
  drive = each(
    "0: 05:00 Depot, 06:00 North",
    "0: 06:00 North, 08:00 Depot",
    "1: 05:00 Depot, 08:00 Depot",
    "1: 06:00 North, 07:20 North",
  )

  expect found(drive) == drive
}

test "a drive isn't in the timetable if its tram is unknown or needs no driver" {
  drive = each(
    "2: 05:00 Depot, 06:00 North",
    "0: 08:00 Depot, 09:00 Depot",
    "0: 07:00 North, 09:00 Depot",
    "0: -00:05 Depot, 06:00 North",
    "1: 07:00 North, 100:00 Depot",
  )

  expect found(drive) is none
}

test "a drive isn't in the timetable if drivers can't change at one of its ends" {
  drive = each(
    "0: 05:01 Depot, 06:00 North",
    "0: 05:00 Depot, 06:01 North",
    "0: 05:00 North, 06:00 North",
    "0: 05:00 Depot, 06:00 South",
    "0: 05:00 Depot, 06:30 Beach",
    "0: 09:00 Depot, 10:00 Beach",
    // This is partway through a stand.
    "1: 06:00 North, 07:10 North",
    // These are at the wrong one of two relief stops in a minute.
    "1: 05:00 Depot, 06:00 South",
    "1: 06:00 South, 07:00 North",
    "1: 07:20 North, 08:00 South",
  )

  expect found(drive) is none
}

// The terms are 4h00 of driving and 5h00 of work without a meal of 40 minutes, in a span of 10h00.
fn fault(pieces: [Str]) -> DropReason? {
  network = network_of(pieces)
  broken_rule(network, network.legs)
}

test "each rule is broken by one minute too many" {
  expect fault(["05:00 Depot, 06:00 North", "06:25 South, 07:00 Depot"]) is none
  expect fault(["05:00 Depot, 06:00 North", "06:24 South, 07:00 Depot"]) == :no_time_to_walk
  expect fault(["05:00 Depot, 09:00 North", "10:05 South, 14:00 Depot"]) is none
  expect fault(["05:00 Depot, 09:00 North", "10:04 South, 14:00 Depot"]) == :too_much_driving
  expect fault(["05:00 South, 07:00 North", "07:30 North, 09:25 Depot"]) is none
  expect fault(["05:00 South, 07:00 North", "07:30 North, 09:26 Depot"]) == :late_meal
  expect fault(["05:00 North, 08:00 Depot", "12:00 Depot, 14:20 South"]) is none
  expect fault(["05:00 North, 08:00 Depot", "12:00 Depot, 14:21 South"]) == :over_span
}

test "the first reason is given, even if it comes last in the day" {
  day = [
    "05:00 South, 07:00 North",
    "07:30 North, 09:26 Depot",
    "12:00 Depot, 16:01 Depot",
    "16:00 Depot, 17:00 Depot",
  ]

  expect fault(day[..2]) == :late_meal
  expect fault(day[..3]) == :too_much_driving
  expect fault(day) == :no_time_to_walk
}

// The mess room is at South, which is 20 minutes' walk from the depot and 25 from North.
fn fault_with_mess_room(pieces: [Str]) -> DropReason? {
  network = network_eating_at("South", pieces)
  reason = broken_rule(network, network.legs)
  expect is_legal(network, network.legs) == (reason is none)
  reason
}

test "neither the walk to the mess room nor the walk back counts toward a meal" {
  morning = "05:00 Depot, 09:00 North"
  expect fault_with_mess_room([morning, "10:25 Depot, 11:00 Depot"]) is none
  expect fault_with_mess_room([morning, "10:24 Depot, 11:00 Depot"]) == :too_much_driving
}

test "the walk to the mess room is work before the meal" {
  (first, last) = ("05:00 South, 07:00 North", "11:00 North, 12:00 Depot")
  expect fault_with_mess_room([first, "07:30 North, 09:05 North", last]) is none
  expect fault_with_mess_room([first, "07:30 North, 09:06 North", last]) == :late_meal
}

test "the walk from the mess room is work after the meal" {
  (first, second) = ("05:00 Depot, 06:00 North", "08:00 North, 10:00 North")
  expect fault_with_mess_room([first, second, "10:35 North, 12:30 Depot"]) is none
  expect fault_with_mess_room([first, second, "10:35 North, 12:31 Depot"]) == :late_meal
}
