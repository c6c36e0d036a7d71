#!/usr/bin/env python3
"""Checks that no write reads through other shows and their cues, whatever Postgres knows of them.

Such a write gets slower as the service grows, and holds its system's lock meanwhile. This counts
the rows that Postgres reads, so it needs far fewer than a timing would, and doesn't depend on the
machine.
"""
import itertools
import time

from support.filling import add_account, add_chain, add_stage, analyze, fill, psql, tour
from support.service import TOKEN, call, ok, running

AUTHORS, SHOWS = 30, 1000  # Each of these shows has one cue.
OWN_CUES, BODIES = 20, 20
REPEATS = 8  # Postgres may settle on one plan for a statement once it has run five times.

names = (f"System {number}" for number in itertools.count())


def rows_read(once_gone):
    """A session's counts are only sure to be there once it has ended."""
    while int(psql(f"""select count(*) from pg_stat_activity
        where datname = current_database() and usename = user and pid <> pg_backend_pid() and {once_gone}""")):
        time.sleep(0.05)
    return int(psql("""select
        (select sum(seq_tup_read) from pg_stat_user_tables where relname in ('show', 'cue'))
        + (select sum(idx_tup_read) from pg_stat_user_indexes where relname in ('show', 'cue'))"""))


def save_shows(system):
    latest = int(psql("select max(id) from show"))  # A scan would come to it last.
    ok("PUT", f"/shows/{latest}", tour(system, OWN_CUES))

    presenter = add_account("presenter")
    draft = ok("POST", f"{system.path}/shows", tour(system, 1), presenter)["id"]
    for token in [presenter, add_account("curator"), TOKEN]:
        for _ in range(REPEATS):
            ok("PUT", f"/shows/{draft}", tour(system, OWN_CUES), token)
            show = ok("POST", f"{system.path}/shows", tour(system, OWN_CUES), token)["id"]
            ok("DELETE", f"/shows/{show}", token=token)


def delete_in_use(system):
    """Each is refused at the first row of any scan, so that a scan seems to be a good plan."""
    target = f"{system.path}/bodies/{system.target}"
    for path in [f"{target}/family", target, system.path] * REPEATS:
        assert call("DELETE", path)[1]["code"] == "in_use"


def delete_families(system):
    delete_in_use(system)
    for size in [1] * REPEATS + [BODIES]:
        ids = add_chain(system, size)
        assert len(ok("DELETE", f"{system.path}/bodies/{ids[0]}/family")["deleted"]) == size


def delete_bodies(system):
    delete_in_use(system)
    for id in reversed(add_chain(system, BODIES)):
        ok("DELETE", f"{system.path}/bodies/{id}")


def delete_systems(system):
    delete_in_use(system)
    for size in [1] * REPEATS + [BODIES]:
        other = add_stage(next(names))
        add_chain(other, size)
        ok("DELETE", other.path)


def try_writes(write, is_analyzed):
    """Unless they're analyzed, Postgres's plans and statistics are from before the shows came."""
    with running():
        psql("""truncate show, cue;
            alter table show set (autovacuum_enabled = false);
            alter table cue set (autovacuum_enabled = false)""")
        system = add_stage(next(names))
        fill(system, authors=1, shows=2, cues=1)
        analyze()
        write(system)

        fill(system, AUTHORS, SHOWS, cues=1)
        if is_analyzed:
            analyze()
        before = rows_read(once_gone="application_name = 'psql'")
        write(system)

    count = rows_read(once_gone="true") - before
    print(f"{write.__name__}, {'analyzed' if is_analyzed else 'not analyzed'}: {count} rows", flush=True)
    return count


WRITES = [save_shows, delete_families, delete_bodies, delete_systems]
counts = [try_writes(write, is_analyzed) for write in WRITES for is_analyzed in [True, False]]
assert all(0 < count < AUTHORS * SHOWS for count in counts), counts
