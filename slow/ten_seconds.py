#!/usr/bin/env python3
"""Times the longest timeline and check in the systems that make them slowest. Each has ten seconds.

It needs a real build, since the one that scripts in test/ get is several times slower:

    stet build && PROGRAM=tmp/main PORT=8099 DATA=$(mktemp -d) PYTHONPATH=test \\
      kit/bin/with-database slow/ten_seconds.py
"""
import datetime
import time

from support.crowds import CROWDS, add_crowd
from support.service import ok, running

PLACINGS, TRANSFERS, CUES, HELD = 10_000_000, 2000, 1000, 7200
FARTHEST = 10**12
EPOCH = datetime.datetime(2030, 1, 1)

times = []


def stamp(second):
    return (EPOCH + datetime.timedelta(seconds=second)).isoformat() + "Z"


def timed(name, path):
    start = time.monotonic()
    reply = ok("GET", path)
    times.append(time.monotonic() - start)
    print(f"{name}: {times[-1]:.2f} s", flush=True)
    return reply


def try_system(name, path, eye, target):
    last = PLACINGS // len(ok("GET", path)["bodies"]) - 1
    query = f"from={eye}&target={target}&start={stamp(0)}&end={stamp(last)}"
    timeline = timed(f"{name}, timeline", f"{path}/timeline?{query}")
    assert "next" not in timeline, "it stopped early"

    cues = [{"at": stamp(second), "from_id": eye, "target_id": target} for second in range(CUES)]
    cues[0]["hold_seconds"] = HELD
    show = ok("POST", f"{path}/shows", {"title": "Longest", "cues": cues})
    timed(f"{name}, check", f"/shows/{show['id']}/check")


def try_line(bodies):
    """The craft make one straight chain at each whole second, and share all the transfers. From the
    center none is hidden, though no pair can be dismissed cheaply. From the far end all are."""
    center = {"name": "Sun", "radius_km": 1}
    name = f"line of {bodies}"
    system = ok("POST", "/systems", {"name": name, "epoch": stamp(0), "central_body": center})
    path, ids = f"/systems/{system['id']}", [system["bodies"][0]["id"]]
    for number in range(1, bodies):
        orbit = {"parent_id": ids[-1], "radius_km": FARTHEST, "period_seconds": 1, "angle_degrees": 225}
        moments = [each * PLACINGS // bodies // TRANSFERS for each in range(number - 1, TRANSFERS, bodies - 1)]
        ids.append(ok("POST", f"{path}/bodies", {
            "name": f"{number:0100}",
            "kind": "spacecraft",
            "radius_km": number * number * 100_000,
            "orbit": orbit,
            "transfers": [{"at": stamp(second), "orbit": orbit} for second in moments],
        })["id"])

    try_system(f"{name}, outward", path, ids[0], ids[-1])
    try_system(f"{name}, inward", path, ids[-1], ids[0])


with running():
    for crowd in CROWDS:
        path, sun, shield, target = add_crowd(crowd)
        ok("DELETE", f"{path}/bodies/{shield}")
        try_system(crowd.__name__, path, sun, target)
    for bodies in [1000, 30, 4, 3, 2]:
        try_line(bodies)

assert max(times) < 10, max(times)
