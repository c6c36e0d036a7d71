# Orbits Within Orbits

A planetarium service, over HTTP and on Postgres. Curators enter planets, moons and spacecraft, each on a circular orbit around a parent. Presenters ask for the view from any of them, find when a target can be seen, and have their shows checked for targets that are hidden or too small to see.

## Running it

It needs Postgres 14 or later. This builds it, and serves it at http://127.0.0.1:8080 on a development database:

    export ADMIN_TOKEN=$(openssl rand -hex 16)
    stet run

`stet release` builds it for production, where `DATABASE_URL` names the database. `HOST` and `PORT` say where to listen, and `HOSTS` lists the names that it answers to. Several copies can share a database. Don't run a build from before holds on today's database, since it ignores them.

## An eclipse

With the same `ADMIN_TOKEN`, on an empty database:

    api() { path=$1; shift; curl -s "127.0.0.1:8080$path" -H "Authorization: Bearer $ADMIN_TOKEN" "$@"; echo; }

    api /systems --json '{"name": "Sol", "epoch": "2030-01-01T00:00:00Z",
      "central_body": {"name": "Sun", "radius_km": 696000}}'
    api /systems/1/bodies --json '{"name": "Earth", "kind": "planet", "radius_km": 6371,
      "orbit": {"parent_id": 1, "radius_km": 149600000, "period_seconds": 31558150}}'
    api /systems/1/bodies --json '{"name": "Moon", "kind": "moon", "radius_km": 1737,
      "orbit": {"parent_id": 2, "radius_km": 363300, "period_seconds": 2360592, "angle_degrees": 180}}'
    api /systems/1/bodies --json '{"name": "Probe", "kind": "spacecraft", "radius_km": 0.002,
      "orbit": {"parent_id": 2, "radius_km": 6771, "period_seconds": 5550},
      "transfers": [{"at": "2030-01-04T00:00:00Z",
        "orbit": {"parent_id": 3, "radius_km": 1837, "period_seconds": 7060}}]}'

    api '/systems/1/bodies/4/chain?at=2030-01-05T00:00:00Z'
    api '/systems/1/view?from=4&at=2030-01-05T00:00:00Z'

    api /systems/1/shows --json '{"title": "Eclipse", "cues": [
      {"at": "2030-01-01T00:00:00Z", "from_id": 2, "target_id": 1},
      {"at": "2030-01-01T01:00:00Z", "from_id": 2, "target_id": 1},
      {"at": "2030-01-05T00:00:00Z", "from_id": 3, "target_id": 4}]}'
    api /shows/1/check

The first cue fails because the Moon hides the Sun, the second passes, and the third fails because the probe is too small. This is the first one's report:

    {"at": "2030-01-01T00:00:00.000Z", "from": {"id": 2, "name": "Earth"}, "passes": false,
     "target": {"body": {"id": 1, "name": "Sun"}, "direction_degrees": 180, "distance_km": 149600000.000,
                "size_degrees": 0.5331284…, "hidden_by": {"id": 3, "name": "Moon"}, "is_too_small": false},
     "stretches": [{"first": "2030-01-01T00:00:00.000Z", "last": "2030-01-01T00:00:00.000Z",
                    "hidden_by": {"id": 3, "name": "Moon"}, "is_too_small": false}]}

## Timelines, holds and zooms

A timeline says when that eclipse begins and ends:

    api '/systems/1/timeline?from=2&target=1&start=2029-12-31T23:00:00Z&end=2030-01-01T01:00:00Z'

    {"from": {"id": 2, "name": "Earth"}, "target": {"id": 1, "name": "Sun"}, "stretches": [
      {"first": "2029-12-31T23:00:00.000Z", "last": "2029-12-31T23:59:07.000Z", "hidden_by": null, "is_too_small": false},
      {"first": "2029-12-31T23:59:08.000Z", "last": "2030-01-01T00:00:52.000Z", "hidden_by": {"id": 3, "name": "Moon"}, "is_too_small": false},
      {"first": "2030-01-01T00:00:53.000Z", "last": "2030-01-01T01:00:00.000Z", "hidden_by": null, "is_too_small": false}]}

- It judges the target as a view would, at `start` and at every `step_seconds` after it that isn't past `end`. The step is a whole number from 1 to 10^12, and is 1 by default.
- **Nothing between those moments counts.** An eclipse that begins and ends between two of them is missed, by a timeline and by a held cue alike.
- A stretch is a longest run of judged moments with the same `hidden_by` and `is_too_small`. An answer has up to 1,000. If there are more, pass its `next` as `start`.
- The judged moments, times the system's bodies, may be 10,000,000 at most.

A cue may have `hold_seconds`, which is 0 by default. It's then judged at `at` and at each second after, to the end of its hold, and passes only if its target can be seen at all of them. A check gives all of its `stretches`, and its `target` describes the moment `at`. A show's holds may add up to 7,200 seconds.

To zoom, give a cue its own `min_size_degrees`, which replaces the show's for that cue. No zoom uncovers a hidden target.

## Deleting a family

A body's family is itself, every body whose first orbit is around it, and their families in turn. So a spacecraft belongs where it starts, even if it later leaves. This takes out the Earth, the Moon and the probe, once the show that names them has gone:

    api /shows/1 -X DELETE
    api /systems/1/bodies/2/family -X DELETE

    {"deleted": [{"id": 2, "name": "Earth"}, {"id": 3, "name": "Moon"}, {"id": 4, "name": "Probe"}]}

They're listed in order of id. It's a 409 `in_use`, and nothing is deleted, if the body is the central one, if a cue names any of the family, or if a spacecraft from outside the family ever transfers to one of them.

## Ending a leak

If a presenter's or a curator's token leaks, give that account a new one. Whoever had an admin's token may also have added accounts, or taken new tokens for others, so:

1. Change `ADMIN_TOKEN`, and restart every copy of the server. That's account 1's only token. Use the new one for the rest.
2. List the accounts, with every page of `GET /accounts`.
3. Give each but account 1 a new token, with `POST /accounts/:id/token`.
4. The thief may have been at work meanwhile. So check that each new token still works, and then that the list has no new account. If not, go back to step 2.

No earlier token works after that. Hand out the new ones. An account can't be removed, so throw away the token of any that you don't know.

## Routes

Each needs a bearer token. The roles are `presenter`, `curator` and `admin`, and each may do what those before it may.

| Route | Who | What it does |
|-|-|-|
| `GET /accounts` | admin | Lists each account's `id`, `name` and `role`, by rising id |
| `POST /accounts` | admin | Adds an account, from a `name` and a `role` |
| `POST /accounts/:id/token` | admin | Gives it a new token, which ends its last one. For account 1 it's a 409 `fixed_token` |
| `GET /systems`, `GET /systems/:id` | presenter | Lists systems, or shows one with all of its bodies |
| `POST /systems` | curator | Adds a system and its central body |
| `PUT`, `DELETE /systems/:id` | curator | Sets its `name` and `epoch`, or deletes it with its bodies |
| `GET /systems/:id/bodies/:id` | presenter | Shows a body |
| `POST /systems/:id/bodies` | curator | Adds a `planet`, `moon` or `spacecraft` |
| `PUT`, `DELETE /systems/:id/bodies/:id` | curator | Replaces a body, transfers and all, or deletes it |
| `DELETE /systems/:id/bodies/:id/family` | curator | Deletes a body with its moons, and theirs in turn |
| `GET /systems/:id/bodies/:id/chain?at=` | presenter | Lists a body and its parents, up to the central body |
| `GET /systems/:id/view?from=&at=` | presenter | Reports on every other body, as a check does on a target |
| `GET /systems/:id/timeline?from=&target=&start=&end=` | presenter | Says when a target can be seen |
| `GET`, `POST /systems/:id/shows` | presenter | Lists a system's shows, or adds one |
| `GET /shows/:id`, `GET /shows/:id/check` | presenter | Shows a show, or checks its cues |
| `PUT`, `DELETE /shows/:id` | its author, or a curator | Replaces a show, or deletes it |

- Times are RFC 3339. Lengths are kilometers with up to three decimals, and angles are degrees counterclockwise from one fixed axis.
- An orbit may also have `is_clockwise`. A view, a timeline or a show may have `min_size_degrees`, from 0 to 360, which is one arcminute by default.
- Lists come in pages of up to 100. Pass a page's `next` as `after`, and a `limit` for fewer.
- A name in a query that the route doesn't take is a 400 whose `field` is that name, and nothing changes.
- A refusal has an `error`. A 400 names its `field`, unless the request as a whole can't be read, as when its body isn't a JSON object. A 409 has a `code`, such as `loop`, `in_use`, `name_taken` or `quota`.
- A write that's repeated with the same `idempotency-key` header is done once, apart from making a token.
- Nothing limits an account's share of the server, or how many replies are kept for a day under its idempotency keys.
- `GET /healthz` needs no token, and ignores its query.

NOTES.md has the finer rules, and the quotas.

## What's proved

These hold for every input, in each call that returns.

They're about the places that the program works out, which are rounded to the meter, and not about the exact circles that were entered. **So rounding can decide a tie.** A target that's exactly covered, or of exactly the least size, can pass at one second and fail at the next.

**Rounding can also decide the seconds around a rising or a setting.** A viewpoint on its parent's surface may be up to a meter above it, which lowers the horizon. That's by up to 0.03 degrees on the Earth, or about 8 seconds of a sunset. It's more on a smaller body, and up to 2.6 degrees on one whose radius is 1 km. So from its surface, a parent of radius 1 km is 175 to 180 degrees across, and one of 10 m is 131 to 180.

- **In any sky that's accepted, every body has exactly one chain of parents to the central body, at every moment.** A sky is only refused for a loop if some body really has no chain at the moment that's named. The chain that's reported for a body is that chain.
- **No route can skip the check for loops.** A route can only get at a system's bodies or orbits, to write them, in `changes.change` or to delete the whole system, and only once it has locked that system. After each change the system is read back and checked, and if that fails the transaction is made to fail. The proof knows which functions are called, and not what their SQL does. It doesn't cover a new way to those tables that's added to src/access.stet.
- **The sky is the one that's stored.** Each body has the size, the first orbit and the transfers that are in the rows which were read, and each orbit is around the body that its row names.
- **The bodies that are picked for deletion are just the body's family,** each once. **No body that stays ever circles one of them,** on its first orbit or after any transfer. Cues aside, a family is only refused if it's the central body's, or a craft from outside transfers to one of its bodies. The rest is only tested: that no other write slips in after the family is picked, that a cue which names one of them is found, and that just those bodies are deleted and listed.
- **Every body is at its parent's place plus its current orbit's offset,** and the current orbit is the latest to have begun. Working out that offset, from the orbit's radius, period, angle and direction, is only tested.
- **A viewpoint whose current orbit is at least as wide as its parent's radius is never inside that parent,** in a view, a timeline or a check. That it's within a meter of the surface when the two are equal, and inside on a narrower orbit, is only tested.
- **A distance is the length of the line between two bodies' places, to the nearest meter,** and is the same from either end.
- **A cue fails if a nearer body covers its target,** at any second of its hold and whatever its zoom. A show passes just when all of its cues do. A check is of the show that was asked for, in its own system, and has each cue at its own moment.
- **A cue passes just when its target is large enough and isn't hidden, at each second of its hold.** Large enough is at least the cue's own least size, or else the show's. A third body hides the target if it's nearer and covers it, if the target is wholly inside it, or if the viewpoint's center is inside it. The viewpoint's own body hides nothing. Working out an apparent size is only tested.
- **A held cue passes just when a cue without a hold, and otherwise the same, would pass at every second of it.**
- **Stretches have every judged moment exactly once, in order, and agree with the view at that moment** on the hider and on being too small. Two in a row never have the same verdict. A cue's stretches cover its whole hold. A timeline's only stop early after 1,000 whole ones, and then `next` is the moment that follows. Making a timeline's query into its viewpoint, target and moments, and refusing a bad one, is only tested.
- **The body that's blamed is the one in front.** It hides the target, and isn't buried in another that does. Of those, it has the nearest edge. A body with a further edge never blocks the view of one with a nearer edge, except where the two overlap.
- **A view reports on every other body once.** It and a check give each target's own direction, distance, size and hider.
- "Covers" is an exact formula in whole meters. It's proved that the line to a covered target's middle is blocked, and that a body covers whatever is dead in line and looks no larger. Beyond that, the formula is only tested, against tracing rays.
- **A signed-in caller holds a stored token just when it isn't account 1.** That nothing but `ADMIN_TOKEN` is taken for account 1's, and looking up the other tokens, are only tested.

## What's only tested, or checked as it runs

- The SQL is only tested: that it saves what was sent, reads all of a system's or a show's rows, keeps a write within its system, and takes a lock that makes changes wait their turn. So are reading a request, passing the rows that were read and a view's, a timeline's or a chain's query to the proved code, and writing JSON. test/model.py compares the built program with a plain model on random skies, and compares their timelines and held cues with a view at each moment.
- A family is deleted in one transaction. That it goes whole or not at all is tested through crashes and lost replies, and against other writes at the same time. That every other body stays, and is where it was, is tested by test/model.py on random skies, before, at and after each transfer.
- That a craft's transfers are read in order of time is checked each time they're used.
- The database doesn't refuse a loop that another program writes. The loop check runs again for each view, timeline, chain and check, and those would then fail with 500 until a curator mended the loop. So would deleting a family, if the loop were of first orbits. A change has to leave no loop at all, so two loops that no one body can mend have to be mended in SQL.
- The database checks each write. It keeps each parent and each cue's bodies in their own system, and each time in the years 0 to 9999, as it does the end of a hold. It allows a system only one central body, and a body only one orbit from any one moment. Each of those is tested with a bad write.
- Directions, apparent sizes and an orbit's offset are tested, on examples and on generated values.
- Roles are tested on every route, and so are unknown names in a query, and the limits on names and times. The limits on holds, zooms and timelines are tested at their edges, and so is a show that was saved before there were holds.
- Each route that writes is tested against the replacement of its token, both just before and just after. The steps for ending a leak are tested against a thief who's at work at the same time.
- test/largest.py fills the quotas, and test/crowds.py times the worst ways for a whole system to hide one target. At that size, the slowest view takes under a second.
- test/rows_read.py counts the rows that Postgres reads, to check that neither saving a show nor deleting a body, a family or a system goes through other shows and their cues.
- Deleting the largest family takes under a second in test/largest.py. So it does beside a million new cues in slow/many_cues.py, and beside two million after six refusals in slow/after_refusals.py. Saving or replacing 1,000 cues takes under 0.1 s beside 450,000 shows in slow/many_shows.py. The gate doesn't run slow/.
- slow/ten_seconds.py, which the gate doesn't run, times the longest timeline and check in the slowest systems that we could make. Each takes up to about 4 s of one core, on a processor with AVX2, against a limit of ten. Several at once share the cores, and take longer.
