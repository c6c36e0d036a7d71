#!/usr/bin/env python3
"""Saves and replaces the longest show, in each role, beside up to 450,000 shows in other systems.

Each has about a second. Run this as ten_seconds.py is run. It needs psql.
"""
import time

from support.filling import add_account, add_system, analyze, fill, tour
from support.service import TOKEN, ok, running

AUTHORS, SHOWS, CUES = 300, 50, 1000


def timed(name, method, path, body, token):
    start = time.monotonic()
    reply = ok(method, path, body, token)
    seconds = time.monotonic() - start
    print(f"{name}, {method}: {seconds:.2f} s", flush=True)
    assert len(reply["cues"]) == CUES and seconds < 1


with running():
    tokens = {"presenter": add_account("presenter"), "curator": add_account("curator"), "admin": TOKEN}
    home = add_system("Home")
    draft = ok("POST", f"{home.path}/shows", tour(home, 1), tokens["presenter"])["id"]

    for systems in range(1, 31):
        fill(add_system(f"Other {systems}"), AUTHORS, SHOWS, cues=1)
        if systems in [2, 20, 30]:
            analyze()
            for role, token in tokens.items():
                name = f"{role} beside {systems * AUTHORS * SHOWS} shows"
                timed(name, "POST", f"{home.path}/shows", tour(home, CUES), token)
                timed(name, "PUT", f"/shows/{draft}", tour(home, CUES), token)
