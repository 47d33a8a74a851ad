// The cards that the command prints for a depot with a mess room.
import server/scenarios
import ./command {
  card_json, cards_json, compact_json, day_of, long_span, outline, refusal, run_day, run_keeping,
  with_tool,
}
import ./depot { Depot }

const morning = "06:00 D, 09:00 A"
const midday = "10:30 A, 13:00 D"

const meal_at_depot: List<Text> = [
  "09:00-09:10 walk A to D",
  "09:10-10:20 meal D",
  "10:20-10:30 walk D to A",
]

fn eating_at(mess_room: Text?, trams: [Str] = [morning, midday]) -> Depot {
  Depot { ..day_of(trams, long_span), mess_room }
}

// Plans a day that one duty covers, and gives its heading and the steps of its breaks.
fn only_duty(depot: Depot) -> List<Text> {
  output = run_day(depot)
  lines = outline(output, [:walk, :meal, :wait])
  expect output.exit_code == 0 and lines[lines.size - 1].starts_with("1 duty: ")
  lines[..lines.size - 1]
}

test "a mess room that isn't at a relief stop is refused" with scenarios {
  refused = refusal("the mess room is at Canteen, which isn't a relief stop")
  cards = cards_json([card_json(7, ["T1: 06:00 D, 08:00 A"])])
  with_tool(() => {
    expect run_day(eating_at("Canteen")) == refused
    expect run_keeping(eating_at("Canteen"), cards) == refused
  })
}

test "a driver walks to the mess room for a meal, and back just in time" with scenarios {
  with_tool(() => {
    expect only_duty(eating_at("D")) == ["Duty 1: 6h35 paid, 5h30 driving"] + meal_at_depot
    expect only_duty(eating_at("B")) == [
      "Duty 1: 6h35 paid, 5h30 driving",
      "09:00-09:06 walk A to B",
      "09:06-10:24 meal B",
      "10:24-10:30 walk B to A",
    ]

    expect compact_json(run_day(eating_at("D"), "--json")).contains(
      [
        `{"activity":"walk","start":"09:00","from":"A","end":"09:10","to":"D"}`,
        `{"activity":"meal","start":"09:10","from":"D","end":"10:20","to":"D"}`,
        `{"activity":"walk","start":"10:20","from":"D","end":"10:30","to":"A"}`,
      ].join(",")
    )
  })
}

test "a driver who leaves a tram at the mess room eats before walking" with scenarios {
  trams = [morning, "10:30 D, 13:00 D"]
  with_tool(() => {
    expect only_duty(eating_at("A", trams))[1..]
      == ["09:00-10:20 meal A", "10:20-10:30 walk A to D"]
    expect only_duty(eating_at(none, trams))[1..]
      == ["09:00-09:10 walk A to D", "09:10-10:30 meal D"]
  })
}

test "each of a duty's meals is at the mess room" with scenarios {
  with_tool(() => {
    output = run_day(eating_at("D", [morning, midday, "14:00 D, 16:00 D"]))
    expect output.exit_code == 0
    expect outline(output, [:drive, :walk, :meal, :wait])
      == ["Duty 1: 9h35 paid, 7h30 driving", "06:00-09:00 drive T1 D to A"] + meal_at_depot + [
        "10:30-13:00 drive T2 A to D",
        "13:00-14:00 meal D",
        "14:00-16:00 drive T3 D to D",
        "1 duty: 9h35 paid, 7h30 driving, 0h00 uncovered",
      ]
  })
}

test "a short break is spent where the next tram is" with scenarios {
  with_tool(() => {
    expect only_duty(eating_at("D", [morning, "09:20 B, 10:00 D"]))
      == ["Duty 1: 4h15 paid, 3h40 driving", "09:00-09:06 walk A to B", "09:06-09:20 wait B"]
  })
}

test "a kept duty's meal moves to the mess room" with scenarios {
  with_tool(() => {
    expect only_duty(eating_at(none))[1..] == ["09:00-10:30 meal A"]

    output = run_keeping(eating_at("D"), run_day(eating_at(none), "--json").stdout)
    expect output.exit_code == 0
    expect outline(output, [:walk, :meal, :wait])
      == ["Duty 1: 6h35 paid, 5h30 driving (kept, changed)"]
        + meal_at_depot
        + ["1 duty: 6h35 paid, 5h30 driving, 0h00 uncovered", "1 kept, 0 dropped, 0 new"]
  })
}
