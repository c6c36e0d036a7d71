#!/usr/bin/env python3
"""Times the longest timeline and check in the systems that make them slowest. Each has ten seconds.

It needs a real build, since the one that scripts in test/ get is several times slower:

    stet build && PROGRAM=tmp/main PORT=8099 DATA=$(mktemp -d) PYTHONPATH=test \\
      kit/bin/with-database slow/ten_seconds.py
"""
from support.crowds import CROWDS, add_crowd
from support.service import ok, running, timed
from support.systems import (
    BODIES, CUES, FARTHEST, HELD, PLACINGS, TRANSFERS, add_body, add_system, craft_in_line, new_orbit, stamp,
)

times = []


def try_system(name, system, eye, target):
    last = PLACINGS // len(ok("GET", system.path)["bodies"]) - 1
    query = f"from={eye}&target={target}&start={stamp(0)}&end={stamp(last)}"
    timeline, timeline_seconds = timed("GET", f"{system.path}/timeline?{query}", label=f"{name}, timeline")
    assert "next" not in timeline, "it stopped early"

    cues = [{"at": stamp(second), "from_id": eye, "target_id": target} for second in range(CUES)]
    cues[0]["hold_seconds"] = HELD
    show = ok("POST", f"{system.path}/shows", {"title": "Longest", "cues": cues})
    _, check_seconds = timed("GET", f"/shows/{show['id']}/check", label=f"{name}, check")
    times.extend([timeline_seconds, check_seconds])


def try_line(bodies):
    """The craft make one straight chain at each whole second, and share all the transfers. From the
    center none is hidden, and from the far end all are."""
    name = f"line of {bodies}"
    system = add_system(name)
    last = system.sun
    for number in range(1, bodies):
        moments = [each * PLACINGS // bodies // TRANSFERS for each in range(number - 1, TRANSFERS, bodies - 1)]
        last = add_body(system, craft_in_line(number, new_orbit(last, FARTHEST, 1, degrees=225), moments))

    try_system(f"{name}, outward", system, system.sun, last)
    try_system(f"{name}, inward", system, last, system.sun)


with running():
    for crowd in CROWDS:
        system, shield, target = add_crowd(crowd)
        ok("DELETE", f"{system.path}/bodies/{shield}")
        try_system(crowd.__name__, system, system.sun, target)
    for bodies in [BODIES, 30, 4, 3, 2]:
        try_line(bodies)

assert max(times) < 10, max(times)
