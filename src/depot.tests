const sample = """
  \{"depot": "Brunswick", "relief_stops": ["Moreland"],
   "walks": [\{"from": "Brunswick", "to": "Moreland", "minutes": 6}],
   "terms": \{"max_continuous_driving": 270, "min_meal": 40, "max_without_meal": 300,
     "max_span": 600, "sign_on": 10},
   "trams": [\{"name": "1", "workings": [[
     \{"time": "23:50", "stop": "Brunswick"}, \{"time": "24:05", "stop": "Moreland"}]]}]}
  """

fn refusal(before: Str, after: Str) -> Text {
  _ = Depot.from_json(sample.replace(before, after)) catch e { return "{e}" }
  "accepted"
}

test "a depot is read from JSON" {
  depot = Depot.from_json(sample)
  expect depot.name == "Brunswick"
  expect depot.walks == [Walk { from: "Brunswick", to: "Moreland", minutes: 6 }]
  expect depot.terms.sign_on == 10 and depot.terms.sign_off == 0
  expect depot.trams[0].workings[0][1] == Call { time: Time { minutes: 1445 }, stop: "Moreland" }
}

test "a mistake is refused with its place" {
  expect refusal("sign_on", "signon")
    == `"terms": line 4: signon isn't allowed here. Did you mean sign_on?`
  expect refusal("40", "0") == `"terms.min_meal": must be at least 1`
  expect refusal(": 6}", ": -6}") == `"walks[0].minutes": must be 0 to 5999`
  expect refusal("24:05", "24:65")
    == `"trams[0].workings[0][1].time": must be a time such as 05:30 or 25:10`
  expect refusal(`{"time": "23:50", "stop": "Brunswick"},`, "")
    == `"trams[0].workings[0]": must have at least two calls`
}
