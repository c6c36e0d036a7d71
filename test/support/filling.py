"""Fills the database with more shows and cues than could be sent in time. It needs psql."""
import collections
import os
import subprocess

from support.service import ok, timed
from support.systems import System, add_body, add_system, new_body, new_orbit, stamp

Stage = collections.namedtuple("Stage", [*System._fields, "target"])


def psql(statement):
    command = ["psql", "--quiet", "--tuples-only", "--command", statement, os.environ["DATABASE_URL"]]
    return subprocess.run(command, check=True, stdout=subprocess.PIPE, text=True).stdout


def analyze():
    psql("analyze account, system, body, orbit, show, cue")


def add_account(role):
    """Returns its token."""
    id = ok("POST", "/accounts", {"name": role, "role": role})["id"]
    return ok("POST", f"/accounts/{id}/token")["token"]


def add_craft(system, name, parent):
    return add_body(system, new_body(name, "spacecraft", 1, new_orbit(parent, 1000, 60)))


def add_stage(name):
    """A system with a sun, and one craft as a target for cues."""
    system = add_system(name)
    return Stage(*system, add_craft(system, "Target", system.sun))


def add_chain(system, count):
    """The first craft circles the sun, and each of the rest the one before. Returns their ids."""
    ids = [system.sun]
    for number in range(count):
        ids.append(add_craft(system, f"Craft {number}", ids[-1]))
    return ids[1:]


def delete_chain_in_time(system, ids):
    """Deleting the first craft's family takes just these craft, within ten seconds."""
    reply, seconds = timed("DELETE", f"{system.path}/bodies/{ids[0]}/family", label=f"{len(ids)} bodies")
    assert [body["id"] for body in reply["deleted"]] == ids and seconds < 10


def tour(stage, cues):
    return {"title": "Tour", "cues": [{"at": stamp(0), "from_id": stage.sun, "target_id": stage.target}] * cues}


def fill(stage, authors, shows, cues):
    """Each of some new presenters gets that many shows, whose cues are from the sun to the target."""
    psql(f"""
        with authors as (
          insert into account (name, role) select 'Filler', 'presenter' from generate_series(1, {authors})
          returning id
        ), shows as (
          insert into show (system_id, author_id, title, min_size_degrees)
          select {stage.id}, id, 'Tour', 0 from authors, generate_series(1, {shows}) returning id
        )
        insert into cue (system_id, show_id, number, at, from_id, target_id)
        select {stage.id}, id, number, now(), {stage.sun}, {stage.target}
        from shows, generate_series(0, {cues - 1}) number""")
