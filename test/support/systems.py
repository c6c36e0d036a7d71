"""Times, systems and bodies, as the scripts send them."""
import collections
import datetime

from support.service import ok

EPOCH = datetime.datetime(2030, 1, 1, tzinfo=datetime.timezone.utc)

# The quotas and limits that README.md and NOTES.md give.
BODIES, TRANSFERS, SHOWS, CUES, HELD, PLACINGS, FARTHEST = 1000, 2000, 1000, 1000, 7200, 10_000_000, 10**12

System = collections.namedtuple("System", "id path sun")


def stamp(second):
    """The time that's this long after the epoch."""
    return (EPOCH + datetime.timedelta(seconds=second)).isoformat().replace("+00:00", "Z")


def add_system(name, sun_km=1, sun_name="Sun"):
    center = {"name": sun_name, "radius_km": sun_km}
    added = ok("POST", "/systems", {"name": name, "epoch": stamp(0), "central_body": center})
    return System(added["id"], f"/systems/{added['id']}", added["bodies"][0]["id"])


def add_body(system, body):
    """Returns its id."""
    return ok("POST", f"{system.path}/bodies", body)["id"]


def new_orbit(parent, km, seconds, degrees=0):
    return {"parent_id": parent, "radius_km": km, "period_seconds": seconds, "angle_degrees": degrees}


def new_body(name, kind, km, orbit, transfers=()):
    return {"name": name, "kind": kind, "radius_km": km, "orbit": orbit, "transfers": transfers}


def craft_in_line(number, orbit, transfer_seconds=()):
    """One of a straight chain of craft, each of whose transfers is to the orbit that it's on. Seen
    from the center, each looks a little larger than the last, so none is hidden, and no pair can be
    dismissed cheaply."""
    transfers = [{"at": stamp(second), "orbit": orbit} for second in transfer_seconds]
    return new_body(f"{number:0100}", "spacecraft", number * number * 100_000, orbit, transfers)
