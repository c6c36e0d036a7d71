#!/usr/bin/env python3
"""Deletes the largest family beside two million cues, after six deletions that they stood in the way of.

Postgres may settle on one plan for a statement once it has run five times. Run this as
ten_seconds.py is run. It needs psql.
"""
from support.filling import add_chain, add_stage, analyze, delete_chain_in_time, fill
from support.service import call, running
from support.systems import BODIES, CUES, SHOWS

with running():
    system = add_stage("Sol")
    fill(system, authors=2, shows=SHOWS, cues=CUES)
    analyze()
    ids = add_chain(system, BODIES - 2)

with running():
    for _ in range(6):
        assert call("DELETE", f"{system.path}/bodies/{system.target}/family")[1]["code"] == "in_use"

    delete_chain_in_time(system, ids)
