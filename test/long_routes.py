#!/usr/bin/env python3
"""Measures the built program on one long route, where drivers could change every few minutes."""
import collections
import concurrent.futures
import json
import os
import random

from harness import DEPOT, depot_of, minutes_in, run

Measures = collections.namedtuple("Measures", "uncovered duties paid seconds")

TERMS = {
    "max_continuous_driving": 240,
    "min_meal": 40,
    "max_without_meal": 300,
    "max_span": 720,
    "sign_on": 10,
    "sign_off": 5,
}


def route(stops, trips, walk, trams=60, headway=3, ride=2):
    """Trams run from the depot to S1, S2 and so on, and back. The walk to Sn is n times `walk`."""
    walks = {f"S{n}": walk * n for n in range(1, stops + 1)}
    names = [DEPOT, *walks]
    calls = [DEPOT] + (names[1:] + names[-2::-1]) * trips

    def working(start):
        return [(start + ride * at, stop) for at, stop in enumerate(calls)]

    return depot_of(walks, TERMS, [[working(300 + headway * n)] for n in range(trams)])


def with_nearest(count, depot):
    return {**depot, "relief_stops": depot["relief_stops"][:count], "walks": depot["walks"][:count]}


def measure(depot):
    """Gives the minutes uncovered, the duties, the minutes paid, and the seconds that it took."""
    started = os.times().children_user
    report = json.loads(run(depot, "--json").stdout)
    return Measures(
        sum(len(minutes_in(work)) for work in report["uncovered"]),
        len(report["cards"]),
        sum(card["paid_minutes"] for card in report["cards"]),
        os.times().children_user - started,
    )


def check_no_duty(depot, hours, **terms):
    """Terms that allow no duty get their answer within a few seconds."""
    output = run({**depot, "terms": {**TERMS, **terms}}, timeout=5)
    last_line = output.stdout.splitlines()[-1]
    assert last_line == f"0 duties: 0h00 paid, 0h00 driving, {hours}h00 uncovered", terms
    assert output.returncode == 1


def check_impossible_terms():
    near_day = route(stops=30, trips=8, walk=2)
    check_no_duty(near_day, 960, max_continuous_driving=4, max_without_meal=5, max_span=12)
    check_no_duty(near_day, 960, max_span=12)
    check_no_duty(near_day, 960, sign_on=600)

    # Here the shortest duty takes 19 minutes: signing on, 2 of driving, 2 of walking and signing
    # off. With a meal at S1 it takes 59, of which 12 are before the meal and 7 after. Each of these
    # is just too tight for both, in a different way.
    for terms in [
        {"max_span": 18},
        {"max_without_meal": 11},
        {"max_without_meal": 18, "max_span": 58},
        {"max_without_meal": 18, "min_meal": 702},
        {"max_continuous_driving": 1},
        {"sign_on": 299},
        {"sign_off": 299},
        {"sign_on": 290, "sign_off": 290, "max_span": 623},
    ]:
        check_no_duty(near_day, 960, **terms)

    # The walk to a mess room can rule out the meal, and a whole city's trams take little longer.
    check_no_duty({**near_day, "mess_room": DEPOT}, 960, max_without_meal=13)
    check_no_duty({**near_day, "mess_room": "S30"}, 960, max_without_meal=18)
    check_no_duty(route(stops=30, trips=4, walk=2, trams=500), 4000, max_span=12)


def check_far_stops():
    """A round trip is over the driving limit, and most stops are hours away on foot."""
    far_day = route(stops=65, trips=4, walk=5)
    near, found = measure(with_nearest(10, far_day)), measure(far_day)
    assert found.uncovered == 0 and found.duties <= 162 and found.paid <= 1280 * 60, found
    assert found.seconds <= 5 * near.seconds, (found, near)

    found = measure({**far_day, "mess_room": DEPOT})
    assert found.uncovered <= 238 * 60 and found.seconds <= 10 * near.seconds, (found, near)


def check_drawn_route(seed):
    """A roster for the nearer stops can still be worked when the rest are listed too. So listing
    them mustn't cost more than the search's luck, on any route: a twentieth of the work, or else a
    fifth more duties for no more work.
    """
    rng = random.Random(seed)
    ride, trams = rng.randint(2, 5), rng.randint(8, 20)
    stops, walk = rng.randint(122, 140) // ride, rng.randint(2 * ride, 3 * ride)
    day = route(stops, 3, walk, trams, headway=rng.randint(3, 20), ride=ride)
    day["mess_room"] = DEPOT if seed % 3 == 0 else None
    found, running = measure(day), trams * 3 * 2 * stops * ride
    for count in stops // 6, stops // 3:
        near = measure(with_nearest(count, day))
        assert found.uncovered <= near.uncovered + running / 20, (seed, found, near)
        if found.uncovered >= near.uncovered:
            assert found.duties <= 1.2 * near.duties, (seed, found, near)


def main():
    check_impossible_terms()
    check_far_stops()

    # These run side by side, so they come after the checks that measure time.
    with concurrent.futures.ThreadPoolExecutor(3) as pool:
        list(pool.map(check_drawn_route, range(12)))


main()
