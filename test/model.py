#!/usr/bin/env python3
"""Compares the built program with a plain model, which uses angles and floats, on random skies."""
import cmath
import collections
import datetime
import itertools
import math
import random

from support.service import call, ok, running
from support.systems import EPOCH, add_body, add_system, stamp

SECONDS = range(-4, 5)  # Transfers fall on few moments, so that they often coincide.
MIN_SIZE = 3

tally = collections.Counter()


def second_at(time):
    return (datetime.datetime.fromisoformat(time[:-1] + "+00:00") - EPOCH).total_seconds()


def second_of(transfer):
    return second_at(transfer["at"])


def current_orbit(body, second):
    since, orbit = 0, body["orbit"]
    for transfer in sorted(body["transfers"], key=second_of):
        if second_of(transfer) <= second:
            since, orbit = second_of(transfer), transfer["orbit"]
    return since, orbit


def chain(bodies, id, second):
    """Returns none if there's a loop."""
    links = [id]
    while bodies[links[-1]]["kind"] != "central":
        links.append(current_orbit(bodies[links[-1]], second)[1]["parent_id"])
        if len(links) > len(bodies):
            return None
    return links


def place(bodies, id, second):
    total = 0
    for link in chain(bodies, id, second)[:-1]:
        since, orbit = current_orbit(bodies[link], second)
        turned = 360 * (second - since) / orbit["period_seconds"]
        degrees = orbit["angle_degrees"] + (-turned if orbit["is_clockwise"] else turned)
        total += cmath.rect(orbit["radius_km"], math.radians(degrees))
    return total


def half_angle(offset, radius):
    return math.pi if abs(offset) < radius else math.asin(radius / abs(offset))


def hides(front, front_radius, back, back_radius):
    if abs(front) < front_radius or abs(front - back) + back_radius <= front_radius:
        return True
    apart = abs(cmath.phase(back / front))
    covers = apart + half_angle(back, back_radius) <= half_angle(front, front_radius)
    return covers and abs(front) ** 2 - front_radius**2 < abs(back) ** 2 - back_radius**2


def depth(front, radius, toward):
    """How far the line of sight goes before it meets the globe. It's negative from inside."""
    turned = front / (toward / abs(toward))
    return turned.real - math.sqrt(radius**2 - turned.imag**2)


def check_blame(named, hiders, toward):
    """The named body is the one that the audience sees, when it looks toward the target."""
    around_eye = [id for id, (center, radius) in hiders.items() if abs(center) < radius]
    if around_eye:
        assert named in around_eye, (named, hiders)
        return

    assert not any(hides(*hiders[id], *hiders[named]) for id in hiders if id != named), (named, hiders)

    # Two that overlap can each be in front in a different part of the sky.
    first = min(hiders, key=lambda id: depth(*hiders[id], toward))
    gap = abs(hiders[first][0] - hiders[named][0])
    assert named == first or gap < hiders[first][1] + hiders[named][1], (named, hiders)
    tally["several hiders"] += len(hiders) > 1


def compare(bodies, eye, second, seen, min_size=MIN_SIZE):
    """Returns what the model makes of the target."""
    target = seen["body"]["id"]
    globes = {
        id: (place(bodies, id, second) - place(bodies, eye, second), body["radius_km"])
        for id, body in bodies.items()
        if id != eye
    }
    offset, radius = globes.pop(target)
    size = math.degrees(2 * half_angle(offset, radius))
    hiders = {id: globe for id, globe in globes.items() if hides(*globe, offset, radius)}

    # The program rounds each link of a chain to the meter.
    assert abs(cmath.rect(seen["distance_km"], math.radians(seen["direction_degrees"])) - offset) < 0.01
    assert math.isclose(seen["size_degrees"], size, rel_tol=1e-5), (seen, size)
    assert seen["is_too_small"] == (size < min_size), (seen, size)
    assert seen["hidden_by"]["id"] in hiders if seen["hidden_by"] else not hiders, (seen, hiders)
    if hiders:
        check_blame(seen["hidden_by"]["id"], hiders, offset)
    return "hidden" if hiders else "too small" if size < min_size else "visible"


def check_stretches(stretches, path, bodies, eye, target, seconds, min_size):
    """They're the runs of what a view says at each moment, and the model checks each view."""

    def verdict(second):
        view = ok("GET", f"{path}/view?from={eye}&at={stamp(second)}&min_size_degrees={min_size}")
        [seen] = [seen for seen in view["bodies"] if seen["body"]["id"] == target]
        compare(bodies, eye, second, seen, min_size)
        return seen["hidden_by"], seen["is_too_small"]

    runs = [(key, list(run)) for key, run in itertools.groupby(seconds, verdict)]
    assert [
        (second_at(each["first"]), second_at(each["last"]), each["hidden_by"], each["is_too_small"])
        for each in stretches
    ] == [(run[0], run[-1], *key) for key, run in runs], (stretches, runs)
    tally["change of hider"] += sum(
        bool(one["hidden_by"] and other["hidden_by"] and one["hidden_by"] != other["hidden_by"])
        for one, other in itertools.pairwise(stretches)
    )


def try_timeline(path, bodies):
    eye, target = random.sample(list(bodies), 2)
    start, length, step = random.randint(-20, 0) / 2, random.randint(0, 40) / 2, random.randint(1, 3)
    timeline = ok("GET", f"{path}/timeline?from={eye}&target={target}&min_size_degrees={MIN_SIZE}"
                  f"&start={stamp(start)}&end={stamp(start + length)}&step_seconds={step}")
    assert (timeline["from"]["id"], timeline["target"]["id"]) == (eye, target)
    assert "next" not in timeline
    seconds = [start + gone for gone in range(0, 21, step) if gone <= length]
    check_stretches(timeline["stretches"], path, bodies, eye, target, seconds, MIN_SIZE)


def try_held_cue(path, bodies):
    """The show has the held cue, and then one without a hold for each of its seconds."""
    eye, target = random.sample(list(bodies), 2)
    at, hold = random.randint(-12, 6) / 2, random.randint(0, 6)
    seconds = [at + gone for gone in range(hold + 1)]
    cue = {"from_id": eye, "target_id": target}
    if random.random() < 0.5:
        cue["min_size_degrees"] = random.randint(0, 4 * MIN_SIZE)
    cues = [{**cue, "at": stamp(at), "hold_seconds": hold}]
    cues += [{**cue, "at": stamp(second)} for second in seconds]
    show = ok("POST", f"{path}/shows", {"title": "Held", "min_size_degrees": MIN_SIZE, "cues": cues})

    held, *instants = ok("GET", f"/shows/{show['id']}/check")["cues"]
    assert held["passes"] == all(instant["passes"] for instant in instants)
    assert held["target"] == instants[0]["target"]
    min_size = cue.get("min_size_degrees", MIN_SIZE)
    check_stretches(held["stretches"], path, bodies, eye, target, seconds, min_size)
    tally["hold passes"] += held["passes"]
    tally["hold fails later"] += instants[0]["passes"] and not held["passes"]


def family(bodies, head):
    moons = [id for id, body in bodies.items() if "orbit" in body and body["orbit"]["parent_id"] == head]
    return {head}.union(*(family(bodies, moon) for moon in moons))


def try_family(path, bodies, head, named):
    """Cues name the bodies in `named`. Returns the bodies that are left."""
    members = family(bodies, head)
    others = {id: body for id, body in bodies.items() if id not in members}
    is_circled = any(members & set(chain(bodies, id, second)) for id in others for second in SECONDS)

    def sky():
        """Each body as it's stored, and where it is before, at and after every transfer."""
        stored = ok("GET", path)["bodies"]
        found = {body["id"]: [body] for body in stored}
        for second in range(-5, 6):
            for seen in ok("GET", f"{path}/view?from={stored[0]['id']}&at={stamp(second)}")["bodies"]:
                found[seen["body"]["id"]].append((seen["direction_degrees"], seen["distance_km"]))
        return found

    before = sky()
    status, reply = call("DELETE", f"{path}/bodies/{head}/family")
    if is_circled or members & named:
        assert (status, reply["code"]) == (409, "in_use") and sky() == before, reply
        tally["family is circled" if is_circled else "family has a cue"] += 1
        return bodies

    assert (status, reply) == (200, {"deleted": [{"id": id, "name": bodies[id]["name"]} for id in sorted(members)]})
    assert sky() == {id: before[id] for id in others}
    tally["family of several goes"] += len(members) > 1
    return others


def try_families(path, bodies):
    for show in ok("GET", f"{path}/shows")["items"]:
        ok("DELETE", f"/shows/{show['id']}")
    eye, target = random.sample(list(bodies), 2)
    cue = {"at": stamp(0), "from_id": eye, "target_id": target}
    show = ok("POST", f"{path}/shows", {"title": "Last", "cues": [cue]})

    for named in [{eye, target}, set()]:
        for head in random.sample(list(bodies)[1:], len(bodies) - 1):
            if head in bodies:
                bodies = try_family(path, bodies, head, named)
        ok("PUT", f"/shows/{show['id']}", {"title": "Last", "cues": []})


def random_craft(name, parents):
    def orbit():
        return {
            "parent_id": random.choice(parents),
            "radius_km": random.randint(100_000, 3_000_000),
            "period_seconds": random.randint(1, 100),
            "angle_degrees": random.randrange(36_000) / 100,
            "is_clockwise": random.random() < 0.5,
        }

    moments = random.sample(SECONDS, random.randint(0, 3))
    return {
        "name": name,
        "kind": "spacecraft",
        "radius_km": random.randint(10_000, 400_000),
        "orbit": orbit(),
        "transfers": [{"at": stamp(second), "orbit": orbit()} for second in moments],
    }


def try_system(name):
    sun = {"name": "Sun", "kind": "central", "radius_km": 500_000}
    system = add_system(name, sun["radius_km"], sun["name"])
    path, bodies = system.path, {system.sun: sun}
    for number in range(7):
        body = random_craft(f"Craft {number}", list(bodies))
        bodies[add_body(system, body)] = body

    for _ in range(20):
        id = random.choice(list(bodies)[1:])
        changed = {**bodies, id: random_craft(bodies[id]["name"], list(bodies))}
        is_sound = all(chain(changed, each, second) for each in changed for second in range(-5, 6))
        status, reply = call("PUT", f"{path}/bodies/{id}", changed[id])
        assert (status, reply.get("code")) == ((200, None) if is_sound else (409, "loop")), reply
        tally["saved" if is_sound else "loop"] += 1
        bodies = changed if is_sound else bodies

    for eye in bodies:
        second = random.randint(-12, 12) / 2
        links = ok("GET", f"{path}/bodies/{eye}/chain?at={stamp(second)}")["chain"]
        assert [link["id"] for link in links] == chain(bodies, eye, second)
        view = ok("GET", f"{path}/view?from={eye}&at={stamp(second)}&min_size_degrees={MIN_SIZE}")
        assert [seen["body"]["id"] for seen in view["bodies"]] == [id for id in bodies if id != eye]
        for seen in view["bodies"]:
            compare(bodies, eye, second, seen)

    cues = [(random.randint(-12, 12) / 2, *random.sample(list(bodies), 2)) for _ in range(50)]
    show = ok("POST", f"{path}/shows", {
        "title": "Tour",
        "min_size_degrees": MIN_SIZE,
        "cues": [{"at": stamp(at), "from_id": eye, "target_id": target} for at, eye, target in cues],
    })
    report = ok("GET", f"/shows/{show['id']}/check")
    for (second, eye, target), checked in zip(cues, report["cues"], strict=True):
        assert (checked["from"]["id"], checked["target"]["body"]["id"]) == (eye, target)
        verdict = compare(bodies, eye, second, checked["target"])
        assert checked["passes"] == (verdict == "visible")
        tally[verdict] += 1

    for _ in range(5):
        try_timeline(path, bodies)
        try_held_cue(path, bodies)
    return path, bodies


def try_surface(name):
    """A lander's parent hides what's wholly below its horizon, and nothing else."""
    km = random.randint(1, 10**4)
    system = add_system(name, km, sun_name="Ground")
    path, ground = system.path, system.sun
    lander, star = [{**random_craft(each, [ground]), "transfers": []} for each in ["Lander", "Star"]]
    lander["orbit"]["radius_km"], star["orbit"]["radius_km"] = km, 10**7
    eye, target = [add_body(system, body) for body in [lander, star]]
    bodies = {ground: {"kind": "central"}, eye: lander, target: star}

    # Rounding may put the eye a meter up, which lowers the horizon and tilts it.
    rounding = math.acos(km / (km + 0.001)) + 0.002 / km
    for second in range(30):
        up = place(bodies, eye, second)
        toward = place(bodies, target, second) - up
        height = math.pi / 2 - abs(cmath.phase(toward / up)) + half_angle(toward, star["radius_km"])
        if abs(height) > rounding:
            seen = ok("GET", f"{path}/view?from={eye}&at={stamp(second)}")["bodies"][1]
            assert seen["hidden_by"] == ({"id": ground, "name": "Ground"} if height < 0 else None), (seen, height)
            tally["below the horizon" if height < 0 else "above the horizon"] += 1


random.seed(1)
with running():
    for path, bodies in [try_system(f"System {number}") for number in range(30)]:
        try_families(path, bodies)
    for number in range(20):
        try_surface(f"Surface {number}")

print(dict(tally))
assert len(tally) == 14 and min(tally.values()) >= 20, "some outcome was hardly tried"
