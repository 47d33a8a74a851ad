#!/usr/bin/env python3
"""Measures the built program on one long route, where drivers could change every few minutes."""
import json
import os
import subprocess

TERMS = {
    "max_continuous_driving": 240,
    "min_meal": 40,
    "max_without_meal": 300,
    "max_span": 720,
    "sign_on": 10,
    "sign_off": 5,
}


def route(stops, trips, walk, trams=60, headway=3, ride=2):
    """Trams run D, S1, S2 and so on, and back. Sn is n times `walk` minutes on foot from D."""
    names = ["D"] + [f"S{n}" for n in range(1, stops + 1)]
    calls = ["D"] + (names[1:] + names[-2::-1]) * trips

    def working(start):
        return [
            {"time": "%02d:%02d" % divmod(start + ride * at, 60), "stop": stop}
            for at, stop in enumerate(calls)
        ]

    return {
        "depot": "D",
        "relief_stops": names[1:],
        "walks": [{"from": "D", "to": names[n], "minutes": walk * n} for n in range(1, stops + 1)],
        "terms": TERMS,
        "trams": [{"name": f"T{n}", "workings": [working(300 + headway * n)]} for n in range(trams)],
    }


def run(depot, *options, timeout=None):
    command = [os.environ["PROGRAM"], "-", *options]
    return subprocess.run(
        command, input=json.dumps(depot), text=True, stdout=subprocess.PIPE, timeout=timeout
    )


def check_no_duty(depot, hours, **terms):
    """Terms that allow no duty get their answer within a few seconds."""
    output = run({**depot, "terms": {**TERMS, **terms}}, timeout=5)
    last_line = output.stdout.splitlines()[-1]
    assert last_line == f"0 duties: 0h00 paid, 0h00 driving, {hours}h00 uncovered", terms
    assert output.returncode == 1


near_day = route(stops=30, trips=8, walk=2)
check_no_duty(near_day, 960, max_continuous_driving=4, max_without_meal=5, max_span=12)
check_no_duty(near_day, 960, max_span=12)
check_no_duty(near_day, 960, sign_on=600)
