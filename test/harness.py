"""What the Python scripts share: writing a depot's file, and running the built program on it."""
import json
import os
import subprocess

DEPOT = "Depot"


def time_text(minutes):
    return "%02d:%02d" % divmod(minutes, 60)


def minutes_of(time):
    hours, minutes = time.split(":")
    return int(hours) * 60 + int(minutes)


def minutes_in(work):
    """Gives each minute of a step, or of some uncovered work."""
    return range(minutes_of(work["start"]), minutes_of(work["end"]))


def depot_of(walks, terms, trams, mess_room=None):
    """`walks` has each relief stop's minutes on foot from the depot. A tram is a list of workings,
    and is named by its position. A working is a list of calls, each a time in minutes and a stop.
    """

    def working(calls):
        return [{"time": time_text(time), "stop": stop} for time, stop in calls]

    return {
        "depot": DEPOT,
        "relief_stops": list(walks),
        "mess_room": mess_room,
        "walks": [{"from": DEPOT, "to": to, "minutes": minutes} for to, minutes in walks.items()],
        "terms": terms,
        "trams": [
            {"name": str(number), "workings": [working(calls) for calls in tram]}
            for number, tram in enumerate(trams)
        ],
    }


def run(depot, *options, timeout=None):
    command = [os.environ["PROGRAM"], "-", *options]
    return subprocess.run(
        command, input=json.dumps(depot), text=True, stdout=subprocess.PIPE, timeout=timeout
    )
