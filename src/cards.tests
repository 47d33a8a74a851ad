import ./depot { Depot, Walk }
import ./roster { plan }
import ./samples { depot_of }

fn only_card(depot: Depot) -> Card {
  network = Network(depot)
  [card] = report_of(network, plan(network)).cards else panic("one driver can do this work")
  card
}

fn step_texts(card: Card) -> List<Text> {
  card.steps.map(step => "{step.start} {step.from} {step.activity.name} {step.end} {step.to}")
}

// The steps of the one duty that works these trams.
fn card_for(trams: [Str]) -> List<Text> { step_texts(only_card(depot_of(trams))) }

test "a meal begins when the walk has ended" {
  expect card_for(["05:00 North, 08:00 North", "09:10 South, 12:00 South"]) == [
    "04:45 Depot sign_on 04:55 Depot",
    "04:55 Depot walk 05:00 North",
    "05:00 North drive 08:00 North",
    "08:00 North walk 08:25 South",
    "08:25 South meal 09:10 South",
    "09:10 South drive 12:00 South",
    "12:00 South walk 12:20 Depot",
    "12:20 Depot sign_off 12:25 Depot",
  ]
}

test "a gap that's only long enough with its walk is a wait" {
  expect card_for(["05:00 Depot, 06:00 North", "07:04 South, 08:00 Depot"])[3]
    == "06:25 South wait 07:04 South"
}

test "a driver may have to sign on before midnight" {
  expect card_for(["00:05 Depot, 01:00 Depot"])[0] == "-00:05 Depot sign_on 00:05 Depot"
}

test "a gap that's too short for the mess room is a paid wait, however long it is" {
  depot = depot_of(["05:00 Depot, 06:00 North", "07:29 North, 08:00 Depot"])
  card = only_card(Depot { ..depot, mess_room: "South" })
  expect step_texts(card)[2] == "06:00 North wait 07:29 North"
  expect card.paid_minutes == 10 + 180 + 5
}

test "a meal is taken on the way to a tram that a direct walk would miss" {
  var depot = depot_of(["05:00 Depot, 06:00 North", "07:05 South, 08:00 Depot"])
  depot.mess_room = "Depot"
  depot.walks.push(Walk { from: "North", to: "South", minutes: each(64, 65, 66) })
  expect step_texts(only_card(depot))[2..5] == [
    "06:00 North walk 06:05 Depot",
    "06:05 Depot meal 06:45 Depot",
    "06:45 Depot walk 07:05 South",
  ]
}

test "the walks to the mess room and back each take their own time" {
  var depot = depot_of(["05:00 Depot, 06:00 North", "07:00 North, 08:00 Depot"])
  depot.mess_room = "Depot"
  depot.walks.push(Walk { from: "North", to: "Depot", minutes: 15 })
  expect step_texts(only_card(depot))[3] == "06:15 Depot meal 06:55 Depot"
}
