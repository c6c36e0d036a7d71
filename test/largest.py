#!/usr/bin/env python3
"""Fills a system and a show to their quotas, and sends them through each route."""
import datetime
import time

from support.service import call, ok, running

BODIES, TRANSFERS, CUES, HELD, PLACINGS = 1000, 2000, 1000, 7200, 10_000_000
FARTHEST = 10**12
EPOCH = datetime.datetime(2030, 1, 1)


def stamp(second):
    return (EPOCH + datetime.timedelta(seconds=second)).isoformat() + "Z"


def timed(method, path, body=None):
    start = time.monotonic()
    reply = ok(method, path, body)
    print(f"{method} {path}: {time.monotonic() - start:.2f} s")
    return reply


def orbit(parent):
    return {"parent_id": parent, "radius_km": FARTHEST, "period_seconds": 1}


def craft(number, parent, transfers=0):
    """The craft make one straight chain at each whole second. Seen from the center, each looks a
    little larger than the last, so none is hidden, and no pair can be dismissed cheaply."""
    return {
        "name": f"{number:0100}",
        "kind": "spacecraft",
        "radius_km": number * number * 100_000,
        "orbit": orbit(parent),
        "transfers": [{"at": stamp(second), "orbit": orbit(parent)} for second in range(transfers)],
    }


def circling(parent, km, seconds, degrees=0):
    return {"parent_id": parent, "radius_km": km, "period_seconds": seconds, "angle_degrees": degrees}


def add(path, name, kind, km, orbit, transfers=()):
    body = {"name": name, "kind": kind, "radius_km": km, "orbit": orbit, "transfers": transfers}
    return ok("POST", f"{path}/bodies", body)["id"]


with running():
    center = {"name": "Sun", "radius_km": 1}
    system = ok("POST", "/systems", {"name": "Line", "epoch": stamp(0), "central_body": center})
    path, ids = f"/systems/{system['id']}", [system["bodies"][0]["id"]]
    for number in range(1, BODIES - 1):
        ids.append(ok("POST", f"{path}/bodies", craft(number, ids[-1]))["id"])

    assert call("POST", f"{path}/bodies", craft(BODIES - 1, ids[-1], TRANSFERS + 1))[1]["code"] == "quota"
    last = craft(BODIES - 1, ids[-1], TRANSFERS)
    ids.append(timed("POST", f"{path}/bodies", last)["id"])
    assert call("POST", f"{path}/bodies", craft(BODIES, ids[-1]))[1]["code"] == "quota"
    assert call("PUT", f"{path}/bodies/{ids[1]}", craft(1, ids[0], 1))[1]["code"] == "quota"
    assert call("PUT", f"{path}/bodies/{ids[1]}", craft(1, ids[-1]))[1]["code"] == "loop"
    timed("PUT", f"{path}/bodies/{ids[-1]}", last)

    assert len(timed("GET", path)["bodies"]) == BODIES
    chain = timed("GET", f"{path}/bodies/{ids[-1]}/chain?at={stamp(0)}")["chain"]
    assert [link["id"] for link in chain] == ids[::-1]

    view = timed("GET", f"{path}/view?from={ids[0]}&at={stamp(0)}")["bodies"]
    assert view[-1]["distance_km"] == (BODIES - 1) * FARTHEST
    assert not any(seen["hidden_by"] for seen in view)
    back = timed("GET", f"{path}/view?from={ids[-1]}&at={stamp(0)}")["bodies"]
    assert all(seen["hidden_by"]["id"] == ids[-2] for seen in back[:-1])

    timeline = f"{path}/timeline?from={ids[0]}&target={ids[-1]}&start={stamp(0)}&end="
    assert call("GET", timeline + stamp(PLACINGS // BODIES))[1]["field"] == "end"
    [stretch] = timed("GET", timeline + stamp(PLACINGS // BODIES - 1))["stretches"]
    assert stretch["last"] == "2030-01-01T02:46:39.000Z" and not stretch["hidden_by"]

    cue = {"from_id": ids[0], "target_id": ids[-1], "min_size_degrees": 0.000001}
    cues = [{**cue, "at": stamp(second), "hold_seconds": (HELD + second) // CUES} for second in range(CUES)]
    assert sum(cue["hold_seconds"] for cue in cues) == HELD
    show = {"title": "Longest", "min_size_degrees": 0, "cues": cues}
    assert call("POST", f"{path}/shows", {**show, "cues": cues + [{**cue, "at": stamp(0)}]})[0] == 400
    show_path = f"/shows/{timed('POST', f'{path}/shows', show)['id']}"
    timed("PUT", show_path, show)
    report = timed("GET", f"{show_path}/check")
    assert report["passes"] and len(report["cues"]) == CUES

    timed("DELETE", show_path)
    timed("DELETE", f"{path}/bodies/{ids[-1]}")
    timed("DELETE", path)

    # The largest family is one chain, whose last craft has all of the transfers.
    system = ok("POST", "/systems", {"name": "Family", "epoch": stamp(0), "central_body": center})
    path, ids = f"/systems/{system['id']}", [system["bodies"][0]["id"]]
    for number in range(1, BODIES - 1):
        ids.append(ok("POST", f"{path}/bodies", craft(number, ids[-1]))["id"])
    last = craft(BODIES - 1, ids[0], TRANSFERS)
    ids.append(ok("POST", f"{path}/bodies", {**last, "orbit": orbit(ids[-1])})["id"])

    start = time.monotonic()
    deleted = timed("DELETE", f"{path}/bodies/{ids[1]}/family")["deleted"]
    assert time.monotonic() - start < 10
    assert deleted == [{"id": ids[number], "name": f"{number:0100}"} for number in range(1, BODIES)]
    assert ok("GET", path)["bodies"] == system["bodies"]
    ok("POST", f"{path}/bodies", last)

    # The README's system has four bodies.
    center = {"name": "Sun", "radius_km": 696000}
    system = ok("POST", "/systems", {"name": "Sol", "epoch": stamp(0), "central_body": center})
    path, sun = f"/systems/{system['id']}", system["bodies"][0]["id"]
    earth = add(path, "Earth", "planet", 6371, circling(sun, 149600000, 31558150))
    moon = add(path, "Moon", "moon", 1737, circling(earth, 363300, 2360592, 180))
    arrival = {"at": "2030-01-04T00:00:00Z", "orbit": circling(moon, 1837, 7060)}
    add(path, "Probe", "spacecraft", 0.002, circling(earth, 6771, 5550), [arrival])
    timeline = f"{path}/timeline?from={earth}&target={sun}&start={stamp(0)}&end="
    assert timed("GET", timeline + "2030-01-29T22:26:39Z")["stretches"][-1]["last"] == "2030-01-29T22:26:39.000Z"
    status, refusal = call("GET", timeline + "2030-01-29T22:26:40Z")
    assert (status, refusal["field"]) == (400, "end") and "2500000 moments" in refusal["error"]
    timed("GET", timeline + "2030-01-29T22:26:40Z&step_seconds=2")

    system = ok("POST", "/systems", {"name": "Empty", "epoch": stamp(0), "central_body": center})
    for _ in range(1000):
        ok("POST", f"/systems/{system['id']}/shows", {"title": "Draft", "cues": []})
    assert call("POST", f"/systems/{system['id']}/shows", {"title": "More", "cues": []})[1]["code"] == "quota"
