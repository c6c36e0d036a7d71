"""Fills the database with more shows and cues than could be sent in time. It needs psql."""
import collections
import os
import subprocess

from support.service import ok

EPOCH = "2030-01-01T00:00:00Z"

System = collections.namedtuple("System", "id path sun target")


def psql(statement):
    command = ["psql", "--quiet", "--tuples-only", "--command", statement, os.environ["DATABASE_URL"]]
    return subprocess.run(command, check=True, stdout=subprocess.PIPE, text=True).stdout


def analyze():
    psql("analyze account, system, body, orbit, show, cue")


def add_account(role):
    """Returns its token."""
    id = ok("POST", "/accounts", {"name": role, "role": role})["id"]
    return ok("POST", f"/accounts/{id}/token")["token"]


def add_craft(path, name, parent):
    orbit = {"parent_id": parent, "radius_km": 1000, "period_seconds": 60}
    return ok("POST", f"{path}/bodies", {"name": name, "kind": "spacecraft", "radius_km": 1, "orbit": orbit})["id"]


def add_system(name):
    """It has a sun, and one craft as a target."""
    center = {"name": "Sun", "radius_km": 1}
    system = ok("POST", "/systems", {"name": name, "epoch": EPOCH, "central_body": center})
    path, sun = f"/systems/{system['id']}", system["bodies"][0]["id"]
    return System(system["id"], path, sun, add_craft(path, "Target", sun))


def add_chain(system, count):
    """The first craft circles the sun, and each of the rest the one before. Returns their ids."""
    ids = [system.sun]
    for number in range(count):
        ids.append(add_craft(system.path, f"Craft {number}", ids[-1]))
    return ids[1:]


def tour(system, cues):
    return {"title": "Tour", "cues": [{"at": EPOCH, "from_id": system.sun, "target_id": system.target}] * cues}


def fill(system, authors, shows, cues):
    """Each of some new presenters gets that many shows, whose cues are from the sun to the target."""
    psql(f"""
        with authors as (
          insert into account (name, role) select 'Filler', 'presenter' from generate_series(1, {authors})
          returning id
        ), shows as (
          insert into show (system_id, author_id, title, min_size_degrees)
          select {system.id}, id, 'Tour', 0 from authors, generate_series(1, {shows}) returning id
        )
        insert into cue (system_id, show_id, number, at, from_id, target_id)
        select {system.id}, id, number, now(), {system.sun}, {system.target}
        from shows, generate_series(0, {cues - 1}) number""")
