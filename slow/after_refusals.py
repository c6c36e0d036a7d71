#!/usr/bin/env python3
"""Deletes the largest family beside two million cues, after six deletions that they stood in the way of.

Postgres may settle on one plan for a statement once it has run five times. Run this as
ten_seconds.py is run. It needs psql.
"""
import time

from support.filling import add_chain, add_system, analyze, fill
from support.service import call, ok, running

BODIES, SHOWS, CUES = 1000, 1000, 1000

with running():
    system = add_system("Sol")
    fill(system, authors=2, shows=SHOWS, cues=CUES)
    analyze()
    ids = add_chain(system, BODIES - 2)

with running():
    for _ in range(6):
        assert call("DELETE", f"{system.path}/bodies/{system.target}/family")[1]["code"] == "in_use"

    start = time.monotonic()
    deleted = ok("DELETE", f"{system.path}/bodies/{ids[0]}/family")["deleted"]
    seconds = time.monotonic() - start

print(f"{len(deleted)} bodies: {seconds:.2f} s")
assert [body["id"] for body in deleted] == ids and seconds < 10
