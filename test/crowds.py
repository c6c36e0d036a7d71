#!/usr/bin/env python3
"""Checks the longest show when a whole system hides its target, and the nearest hiders are buried.

Each crowd is timed against itself with an unburied body in front, where the same bodies hide the
target but there's nothing to search for. So the limit doesn't depend on the machine.
"""
import time

from support.service import ok, running

EPOCH = "2030-01-01T00:00:00Z"
HALF, CUES = 498, 1000
MOST_TIMES_SLOWER = 12  # The decoys, which are the worst case, take about 6.


def globe(name, radius, distance, degrees=0):
    return lambda sun: {
        "name": name,
        "kind": "planet",
        "radius_km": radius,
        "orbit": {
            "parent_id": sun,
            "radius_km": distance,
            "period_seconds": 10**12,
            "angle_degrees": round(degrees % 360, 6),
        },
    }


def pairs():
    """Each small body is just inside a large one of its own."""
    for i in range(HALF):
        degrees = (i - HALF // 2) / 500
        yield globe(f"Buried {i}", 10**8, 10**9, degrees)
        yield globe(f"Outer {i}", 11 * 10**8 + 1, 2 * 10**9, degrees)


def decoys():
    """The small bodies share an outer one, and as many others are larger but bury nothing."""
    yield globe("Outer", 2 * 10**8, 10**9)
    for i in range(HALF):
        yield globe(f"Buried {i}", 10**6, 9 * 10**8 + i)
        yield globe(f"Decoy {i}", 10**9, 10**10 + i)


def nest():
    """Each body is inside the last, and has a nearer edge."""
    yield globe("Outer", 10**9, 2 * 10**9)
    for i in range(1, 2 * HALF):
        yield globe(f"Buried {i}", 10**9 - i * 10**6, 2 * 10**9 - i * (10**6 - 1))


def time_check(show, hider):
    """Returns the best of three times, since other scripts run beside this one."""
    times = []
    for _ in range(3):
        start = time.monotonic()
        report = ok("GET", f"/shows/{show}/check")
        times.append(time.monotonic() - start)
        assert all(cue["target"]["hidden_by"]["name"].startswith(hider) for cue in report["cues"])
    return min(times)


def try_crowd(crowd):
    center = {"name": "Sun", "radius_km": 1}
    system = ok("POST", "/systems", {"name": crowd.__name__, "epoch": EPOCH, "central_body": center})
    path, sun = f"/systems/{system['id']}", system["bodies"][0]["id"]
    bodies = [globe("Shield", 10, 100), globe("Target", 1, 10**11), *crowd()]
    shield, target, *_ = [ok("POST", f"{path}/bodies", body(sun))["id"] for body in bodies]
    cues = [{"at": EPOCH, "from_id": sun, "target_id": target}] * CUES
    show = ok("POST", f"{path}/shows", {"title": "Crowd", "cues": cues})["id"]

    easy = time_check(show, "Shield")
    ok("DELETE", f"{path}/bodies/{shield}")
    hard = time_check(show, "Outer")
    print(f"{crowd.__name__}: {hard:.2f} s, against {easy:.2f} s")
    assert hard < MOST_TIMES_SLOWER * easy, (crowd.__name__, hard, easy)


with running():
    for crowd in [decoys, nest, pairs]:
        try_crowd(crowd)
