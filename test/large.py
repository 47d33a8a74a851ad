#!/usr/bin/env python3
"""Measures the built program's rosters, for a real depot's worth of trams and a whole city's."""
import json
import random

from harness import DEPOT, depot_of, minutes_in, run

WALKS = {"Gate": 3, "Junction": 12, "Market": 20}
TERMS = {
    "max_continuous_driving": 270,
    "min_meal": 40,
    "max_without_meal": 300,
    "max_span": 600,
    "sign_on": 10,
    "sign_off": 5,
    "min_paid": 240,
}


def working(rng, start, end):
    """Runs out at `start`, shuttles between two termini, and runs in at about `end`."""
    relief = rng.choice(list(WALKS))
    calls = [(start, DEPOT), (start + 5, relief)]
    while calls[-1][0] < end - 60:
        for terminus, minutes in ("City", 35), ("Suburb", 18):
            calls.append((calls[-1][0] + minutes + rng.randrange(4), terminus))
            calls.append((calls[-1][0] + minutes + rng.randrange(3, 9), relief))
    return calls + [(calls[-1][0] + 5, DEPOT)]


def fleet(size):
    """Two trams in three run for up to nineteen hours, and the rest only in the peaks."""
    rng = random.Random(size)
    return [
        [working(rng, rng.randrange(300, 420), rng.randrange(1140, 1440))]
        if number % 3
        else [
            working(rng, rng.randrange(380, 450), rng.randrange(560, 640)),
            working(rng, rng.randrange(870, 960), rng.randrange(1110, 1200)),
        ]
        for number in range(size)
    ]


def plan_cards(trams, rounds, keep=None, exit_code=0, mess_room=None):
    """Also checks that every minute of running is driven exactly once."""
    options = ["--json", "--rounds", str(rounds)]
    if keep is not None:
        with open("keep.json", "w") as file:
            json.dump({"cards": keep}, file)
        options += ["--keep", "keep.json"]

    output = run(depot_of(WALKS, TERMS, trams, mess_room), *options)
    assert output.returncode == exit_code
    cards = json.loads(output.stdout)["cards"]
    driven = sorted(
        (int(step["tram"]), minute)
        for card in cards
        for step in card["steps"]
        if step["activity"] == "drive"
        for minute in minutes_in(step)
    )
    running = [
        (number, minute)
        for number, tram in enumerate(trams)
        for calls in tram
        for minute in range(calls[0][0], calls[-1][0])
    ]
    assert driven == running
    return cards


def as_kept(card):
    return {**card, "kept": True, "changed": False}


def measures(days, relief, interval):
    """Plans trams that are all at one relief stop whenever the time is a multiple of `interval`."""
    trams = []
    for start, end in days:
        passes = [(time, relief) for time in range(start + 1, end) if time % interval == 0]
        trams.append([[(start, DEPOT), *passes, (end, DEPOT)]])

    cards = plan_cards(trams, 100)
    return {
        "duties": len(cards),
        "paid minutes": sum(card["paid_minutes"] for card in cards),
        "pieces": sum(step["activity"] == "drive" for card in cards for step in card["steps"]),
    }


def check_fleet(size, rounds, most_duties):
    """The peaks are over a span apart, so each tram needs two drivers at the very least."""
    trams = fleet(size)
    cards = plan_cards(trams, rounds)
    joined, swapped = len(plan_cards(trams, 0)), len(cards)
    assert swapped <= most_duties < joined, f"{size} trams: {joined} duties, then {swapped}"
    check_keeping(trams, cards)


def check_keeping(trams, cards):
    """Gives a roster back as it is, and then after moving one tram by two minutes."""
    assert plan_cards(trams, 200, cards) == [as_kept(card) for card in cards]

    moved = [[[(time + 2, stop) for time, stop in calls] for calls in trams[0]], *trams[1:]]
    untouched = [card for card in cards if all(step.get("tram") != "0" for step in card["steps"])]
    kept = [card for card in plan_cards(moved, 200, cards, exit_code=4) if card["kept"]]
    assert kept == [as_kept(card) for card in untouched]


def check_mess_room():
    """A mess room at the farthest stop costs a few more duties, but every tram is still driven."""
    trams = fleet(60)
    cards = plan_cards(trams, 200, mess_room="Market")
    meals = [step for card in cards for step in card["steps"] if step["activity"] == "meal"]
    assert len(cards) <= 135, f"{len(cards)} duties with a mess room"
    assert {meal["from"] for meal in meals} == {"Market"}
    assert plan_cards(trams, 0, cards, mess_room="Market") == [as_kept(card) for card in cards]


def check_more_chances_to_change(seed, relief):
    """A roster that changes drivers on the hour can still be worked when there are more chances to
    change. So those mustn't make it worse, beyond the fifth that's allowed for the search's luck.
    """
    rng = random.Random(seed)
    days = [(rng.randrange(300, 420), rng.randrange(1140, 1440)) for _ in range(20)]
    hourly = measures(days, relief, 60)
    for interval in 20, 5, 3, 2, 1:
        found = measures(days, relief, interval)
        assert all(
            found[name] <= 1.2 * hourly[name] for name in hourly
        ), f"{relief} every {interval} minutes: {found}, but every hour: {hourly}"


def main():
    check_fleet(60, rounds=200, most_duties=132)
    check_fleet(500, rounds=50, most_duties=1125)
    check_mess_room()
    for seed, relief in enumerate(WALKS):
        check_more_chances_to_change(seed, relief)


main()
