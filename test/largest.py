#!/usr/bin/env python3
"""Fills a system and a show to their quotas, and sends them through each route."""
from support.service import call, ok, running, timed
from support.systems import (
    BODIES, CUES, FARTHEST, HELD, PLACINGS, SHOWS, TRANSFERS,
    add_body, add_system, craft_in_line, new_body, new_orbit, stamp,
)


def farthest_orbit(parent):
    """It takes one second, so craft on these make one straight chain at each whole second."""
    return new_orbit(parent, FARTHEST, 1)


def craft(number, parent, transfers=0):
    return craft_in_line(number, farthest_orbit(parent), range(transfers))


def add_line(system):
    """Leaves room for one more body. Returns the ids of the chain, from the sun outward."""
    ids = [system.sun]
    for number in range(1, BODIES - 1):
        ids.append(add_body(system, craft(number, ids[-1])))
    return ids


def fill_system(system):
    """The last craft takes all of the transfers. Returns the ids of the whole chain."""
    bodies, ids = f"{system.path}/bodies", add_line(system)
    assert call("POST", bodies, craft(BODIES - 1, ids[-1], TRANSFERS + 1))[1]["code"] == "quota"
    last = craft(BODIES - 1, ids[-1], TRANSFERS)
    added, _ = timed("POST", bodies, last)
    ids.append(added["id"])

    assert call("POST", bodies, craft(BODIES, ids[-1]))[1]["code"] == "quota"
    assert call("PUT", f"{bodies}/{ids[1]}", craft(1, ids[0], 1))[1]["code"] == "quota"
    assert call("PUT", f"{bodies}/{ids[1]}", craft(1, ids[-1]))[1]["code"] == "loop"
    timed("PUT", f"{bodies}/{ids[-1]}", last)
    return ids


def read_full_system(system, ids):
    stored, _ = timed("GET", system.path)
    assert len(stored["bodies"]) == BODIES
    chain, _ = timed("GET", f"{system.path}/bodies/{ids[-1]}/chain?at={stamp(0)}")
    assert [link["id"] for link in chain["chain"]] == ids[::-1]

    outward, _ = timed("GET", f"{system.path}/view?from={ids[0]}&at={stamp(0)}")
    assert outward["bodies"][-1]["distance_km"] == (BODIES - 1) * FARTHEST
    assert not any(seen["hidden_by"] for seen in outward["bodies"])
    inward, _ = timed("GET", f"{system.path}/view?from={ids[-1]}&at={stamp(0)}")
    assert all(seen["hidden_by"]["id"] == ids[-2] for seen in inward["bodies"][:-1])

    until = f"{system.path}/timeline?from={ids[0]}&target={ids[-1]}&start={stamp(0)}&end="
    assert call("GET", until + stamp(PLACINGS // BODIES))[1]["field"] == "end"
    timeline, _ = timed("GET", until + stamp(PLACINGS // BODIES - 1))
    [stretch] = timeline["stretches"]
    assert stretch["last"] == "2030-01-01T02:46:39.000Z" and not stretch["hidden_by"]


def try_longest_show(system, eye, target):
    cue = {"from_id": eye, "target_id": target, "min_size_degrees": 0.000001}
    cues = [{**cue, "at": stamp(second), "hold_seconds": (HELD + second) // CUES} for second in range(CUES)]
    assert sum(each["hold_seconds"] for each in cues) == HELD
    show = {"title": "Longest", "min_size_degrees": 0, "cues": cues}
    assert call("POST", f"{system.path}/shows", {**show, "cues": cues + [{**cue, "at": stamp(0)}]})[0] == 400

    added, _ = timed("POST", f"{system.path}/shows", show)
    path = f"/shows/{added['id']}"
    timed("PUT", path, show)
    report, _ = timed("GET", f"{path}/check")
    assert report["passes"] and len(report["cues"]) == CUES
    timed("DELETE", path)


def try_largest_system():
    system = add_system("Line")
    ids = fill_system(system)
    read_full_system(system, ids)
    try_longest_show(system, ids[0], ids[-1])
    timed("DELETE", f"{system.path}/bodies/{ids[-1]}")
    timed("DELETE", system.path)


def try_largest_family():
    """It's one chain, whose last craft has all of the transfers."""
    system = add_system("Family")
    just_the_sun = ok("GET", system.path)["bodies"]
    ids = add_line(system)
    last = craft(BODIES - 1, system.sun, TRANSFERS)
    ids.append(add_body(system, {**last, "orbit": farthest_orbit(ids[-1])}))

    reply, seconds = timed("DELETE", f"{system.path}/bodies/{ids[1]}/family")
    assert seconds < 10
    assert reply["deleted"] == [{"id": ids[number], "name": f"{number:0100}"} for number in range(1, BODIES)]
    assert ok("GET", system.path)["bodies"] == just_the_sun
    add_body(system, last)  # Its name and its transfers are free again.


def try_longest_timeline():
    """This is in the README's system, which has four bodies."""
    system = add_system("Sol", sun_km=696000)
    earth = add_body(system, new_body("Earth", "planet", 6371, new_orbit(system.sun, 149600000, 31558150)))
    moon = add_body(system, new_body("Moon", "moon", 1737, new_orbit(earth, 363300, 2360592, 180)))
    arrival = {"at": "2030-01-04T00:00:00Z", "orbit": new_orbit(moon, 1837, 7060)}
    add_body(system, new_body("Probe", "spacecraft", 0.002, new_orbit(earth, 6771, 5550), [arrival]))

    until = f"{system.path}/timeline?from={earth}&target={system.sun}&start={stamp(0)}&end="
    longest, _ = timed("GET", until + "2030-01-29T22:26:39Z")
    assert longest["stretches"][-1]["last"] == "2030-01-29T22:26:39.000Z"
    status, refusal = call("GET", until + "2030-01-29T22:26:40Z")
    assert (status, refusal["field"]) == (400, "end") and "2500000 moments" in refusal["error"]
    timed("GET", until + "2030-01-29T22:26:40Z&step_seconds=2")


def try_most_shows():
    shows = f"{add_system('Empty').path}/shows"
    for _ in range(SHOWS):
        ok("POST", shows, {"title": "Draft", "cues": []})
    assert call("POST", shows, {"title": "More", "cues": []})[1]["code"] == "quota"


with running():
    try_largest_system()
    try_largest_family()
    try_longest_timeline()
    try_most_shows()
