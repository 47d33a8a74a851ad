#!/bin/sh
# Adds the library to another project, as README.md says to, and plans a day from there. It runs in
# an empty folder.
set -eu

library=$(cd "$(dirname "$0")/.." && pwd)
stet new user tool empty > /dev/null
cd user
stet add "$library" depot/duties

cat > src/main.stet <<'END'
import depot/duties { Call, Depot, Terms, Time, Tram }

fn main() {
  terms = Terms { max_continuous_driving: 240, min_meal: 40, max_without_meal: 300, max_span: 600 }
  calls = [300, 480].map(minutes => Call { time: Time { minutes }, stop: "Depot" })
  depot = Depot { name: "Depot", terms, trams: [Tram { name: "A", workings: [calls] }] }
  report = duties.plan(depot)
  again = duties.plan_around(depot, report.cards.map(card => card.as_given()))
  kept = again.cards.count(card => card.kept == true)
  slower = Depot { ..depot, terms: Terms { ..terms, sign_on: 5 } }
  moved = duties.plan_around(slower, report.cards.map(card => card.as_given()))
  changed = [again, moved].map(next => next.cards.count(card => card.changed == true))
  Console.print("{report.paid_minutes()} minutes paid, {kept} kept, {changed[0]} and then {changed[1]} changed")
  _ = duties.plan(Depot { ..depot, mess_room: "Canteen" }) catch e { Console.print("{e}") }
}
END

output=$(stet run)
expected="180 minutes paid, 1 kept, 0 and then 1 changed
the mess room is at Canteen, which isn't a relief stop"
[ "$output" = "$expected" ] || { echo "expected $expected, but got: $output"; exit 1; }
