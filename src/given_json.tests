import ./samples { given_card }

const drive = `{"tram":"T1","start":"06:00","from":"D","end":"08:00","to":"A","activity":"drive"}`
const sample = """
  \{"cards": [\{"number": 7, "kept": false, "changed": true, "paid_minutes": -1, "steps": [
     \{"activity": "sign_on", "start": "-00:05", "end": "-09:00"}, DRIVE, \{"activity": "meal"}]}],
   "dropped": [\{"number": 9, "reason": "late_meal"}, \{}],
   "uncovered": [\{"tram": "T2", "reason": "too_long"}]}
  """.replace("DRIVE", drive)

fn read_refusal(before: Str, after: Str) -> Text {
  _ = read_cards(sample.replace(before, after)) catch e { return "{e}" }
  "accepted"
}

test "only a card's number and its steps are read" {
  seven = given_card(7, ["T1: 06:00 D, 08:00 A"])
  steps = [
    GivenStep { activity: :sign_on, start: Time { minutes: -5 }, end: Time { minutes: -540 } },
    GivenStep {
      activity: :drive,
      start: Time { minutes: 360 },
      from: "D",
      end: Time { minutes: 480 },
      to: "A",
    },
    GivenStep { activity: :meal },
  ]

  expect read_cards(sample) == [GivenCard { ..seven, steps }]
  expect read_cards("\{\"cards\": [\{\"number\": 7, \"steps\": [{drive}]}]}")
    == [GivenCard { ..seven, steps: [steps[1]] }]
  expect read_cards(`{"cards": []}`).is_empty()
}

test "a wrong form is refused with its place" {
  expect read_refusal(`"from":"D",`, "") == `"cards[0].steps[1].from": is needed`
  expect read_refusal(`"number": 7,`, "") == `"cards[0].number": is needed`
  expect read_refusal(`,"activity":"drive"`, "") == `"cards[0].steps[1].activity": is needed`
  expect read_refusal(`"drive"`, `"drve"`)
    == `"cards[0].steps[1].activity": must be drive, sign_on, walk, meal, wait or sign_off`
  expect read_refusal("08:00", "8")
    == `"cards[0].steps[1].end": must be a time such as 05:30 or 25:10`
  expect read_cards(each("", "[]", "\{}", `{"cards": null}`)) fails json.Error { .. }
}

test "an unknown field is refused, even in a part that's ignored" {
  field = each("cards", "kept", "from", "start", "dropped", "reason", "tram")
  expect read_refusal("\"{field}\":", "\"colour\": 1, \"{field}\":").contains(" isn't allowed here")
}
