#!/usr/bin/env python3
"""Checks the longest show when a whole system hides its target, and the nearest hiders are buried.

Each crowd is timed against itself with an unburied body in front, where the same bodies hide the
target but there's nothing to search for. So the limit doesn't depend on the machine.
"""
from support.crowds import CROWDS, add_crowd
from support.service import ok, running, timed
from support.systems import CUES, stamp

MOST_TIMES_SLOWER = 6  # The worst take about 2, or 4 in the slower build of a plain `stet test`.


def time_check(show, hider):
    """Returns the best of three times, since other scripts run beside this one."""
    times = []
    for _ in range(3):
        report, seconds = timed("GET", f"/shows/{show}/check")
        times.append(seconds)
        assert all(cue["target"]["hidden_by"]["name"].startswith(hider) for cue in report["cues"])
    return min(times)


def try_crowd(crowd):
    system, shield, target = add_crowd(crowd)
    cues = [{"at": stamp(0), "from_id": system.sun, "target_id": target}] * CUES
    show = ok("POST", f"{system.path}/shows", {"title": "Crowd", "cues": cues})["id"]

    easy = time_check(show, "Shield")
    ok("DELETE", f"{system.path}/bodies/{shield}")
    hard = time_check(show, "Outer")
    print(f"{crowd.__name__}: {hard:.2f} s, against {easy:.2f} s")
    assert hard < MOST_TIMES_SLOWER * easy, (crowd.__name__, hard, easy)


with running():
    for crowd in CROWDS:
        try_crowd(crowd)
