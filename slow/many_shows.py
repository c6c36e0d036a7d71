#!/usr/bin/env python3
"""Saves and replaces the longest show, in each role, beside up to 450,000 shows in other systems.

Each has about a second. Run this as ten_seconds.py is run. It needs psql.
"""
from support.filling import add_account, add_stage, analyze, fill, tour
from support.service import TOKEN, ok, running, timed
from support.systems import CUES

AUTHORS, SHOWS = 300, 50


def save_in_time(name, method, path, show, token):
    reply, seconds = timed(method, path, show, token, label=f"{name}, {method}")
    assert len(reply["cues"]) == CUES and seconds < 1


with running():
    tokens = {"presenter": add_account("presenter"), "curator": add_account("curator"), "admin": TOKEN}
    home = add_stage("Home")
    draft = ok("POST", f"{home.path}/shows", tour(home, 1), tokens["presenter"])["id"]

    for systems in range(1, 31):
        fill(add_stage(f"Other {systems}"), AUTHORS, SHOWS, cues=1)
        if systems in [2, 20, 30]:
            analyze()
            for role, token in tokens.items():
                name = f"{role} beside {systems * AUTHORS * SHOWS} shows"
                save_in_time(name, "POST", f"{home.path}/shows", tour(home, CUES), token)
                save_in_time(name, "PUT", f"/shows/{draft}", tour(home, CUES), token)
