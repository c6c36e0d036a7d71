#!/usr/bin/env python3
"""Deletes the largest family beside a million cues, which Postgres's statistics don't yet know of.

Postgres looks for cues that name each body that's deleted, and has ten seconds for them all. Run
this as ten_seconds.py is run. It needs psql.
"""
import time

from support.filling import add_chain, add_system, fill, psql
from support.service import ok, running

BODIES, SHOWS, CUES = 1000, 1000, 1000


def add_full_system(name, shows):
    system = add_system(name)
    fill(system, authors=1, shows=shows, cues=CUES)
    return system


with running():
    psql("alter table cue set (autovacuum_enabled = false)")
    add_full_system("Old", 50)
    psql("analyze cue")

    system = add_full_system("New", SHOWS)
    ids = add_chain(system, BODIES - 2)

    start = time.monotonic()
    deleted = ok("DELETE", f"{system.path}/bodies/{ids[0]}/family")["deleted"]
    seconds = time.monotonic() - start

print(f"{len(deleted)} bodies: {seconds:.2f} s")
assert [body["id"] for body in deleted] == ids and seconds < 10
