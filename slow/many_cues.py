#!/usr/bin/env python3
"""Deletes the largest family beside a million cues, which Postgres's statistics don't yet know of.

Postgres looks for cues that name each body that's deleted, and has ten seconds for them all. Run
this as ten_seconds.py is run. It needs psql.
"""
from support.filling import add_chain, add_stage, delete_chain_in_time, fill, psql
from support.service import running
from support.systems import BODIES, CUES, SHOWS


def add_full_stage(name, shows):
    system = add_stage(name)
    fill(system, authors=1, shows=shows, cues=CUES)
    return system


with running():
    psql("alter table cue set (autovacuum_enabled = false)")
    add_full_stage("Old", 50)
    psql("analyze cue")

    system = add_full_stage("New", SHOWS)
    ids = add_chain(system, BODIES - 2)
    delete_chain_in_time(system, ids)
