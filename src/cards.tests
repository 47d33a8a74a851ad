import ./roster { plan }
import ./samples { network_of }

// The steps of the one duty that works these trams.
fn card_for(trams: [Str]) -> List<Text> {
  network = network_of(trams)
  [card] = report_of(network, plan(network)).cards else panic("one driver can do this work")
  card.steps.map(step => "{step.start} {step.from} {step.activity.name} {step.end} {step.to}")
}

test "a meal begins when the walk has ended" {
  expect card_for(["05:00 North, 08:00 North", "09:10 South, 12:00 South"]) == [
    "04:45 Depot sign_on 04:55 Depot",
    "04:55 Depot walk 05:00 North",
    "05:00 North drive 08:00 North",
    "08:00 North walk 08:25 South",
    "08:25 South meal 09:10 South",
    "09:10 South drive 12:00 South",
    "12:00 South walk 12:20 Depot",
    "12:20 Depot sign_off 12:25 Depot",
  ]
}

test "a gap that's only long enough with its walk is a wait" {
  expect card_for(["05:00 Depot, 06:00 North", "07:04 South, 08:00 Depot"])[3]
    == "06:25 South wait 07:04 South"
}

test "a driver may have to sign on before midnight" {
  expect card_for(["00:05 Depot, 01:00 Depot"])[0] == "-00:05 Depot sign_on 00:05 Depot"
}
