#!/usr/bin/env python3
"""Deletes the largest family beside a million cues, which Postgres's statistics don't yet know of.

Postgres looks for cues that name each body that's deleted, and has ten seconds for them all. Run
this as ten_seconds.py is run. It needs psql.
"""
import os
import subprocess
import time

from support.service import ok, running

BODIES, SHOWS, CUES = 1000, 1000, 1000


def psql(statement):
    subprocess.run(["psql", "--quiet", "--command", statement, os.environ["DATABASE_URL"]], check=True)


def add_craft(path, name, parent):
    orbit = {"parent_id": parent, "radius_km": 1000, "period_seconds": 60}
    return ok("POST", f"{path}/bodies", {"name": name, "kind": "spacecraft", "radius_km": 1, "orbit": orbit})["id"]


def add_system(name, shows):
    """Every cue is from its sun to its one craft."""
    center = {"name": "Sun", "radius_km": 1}
    system = ok("POST", "/systems", {"name": name, "epoch": "2030-01-01T00:00:00Z", "central_body": center})
    path, sun = f"/systems/{system['id']}", system["bodies"][0]["id"]
    target = add_craft(path, "Target", sun)
    for _ in range(shows):
        ok("POST", f"{path}/shows", {"title": "Tour", "cues": []})
    psql(f"""insert into cue (system_id, show_id, number, at, from_id, target_id)
        select system_id, id, number, now(), {sun}, {target}
        from show, generate_series(0, {CUES - 1}) number where system_id = {system['id']}""")
    return path, sun


with running():
    psql("alter table cue set (autovacuum_enabled = false)")
    add_system("Old", 50)
    psql("analyze cue")

    path, sun = add_system("New", SHOWS)
    ids = [sun]
    for number in range(BODIES - 2):
        ids.append(add_craft(path, f"Craft {number}", ids[-1]))

    start = time.monotonic()
    deleted = ok("DELETE", f"{path}/bodies/{ids[1]}/family")["deleted"]
    seconds = time.monotonic() - start

print(f"{len(deleted)} bodies: {seconds:.2f} s")
assert [body["id"] for body in deleted] == ids[1:] and seconds < 10
