# Orbits Within Orbits

This is a service for a planetarium whose presenters move the audience from one planet or moon to another. Curators enter planets, moons and spacecraft, each on a circular orbit around a parent. Presenters ask for the view from any of them, and find out when a target can be seen. Its main job is to check a show before it's given, and to report each cue whose target is hidden or too small to see.

It's written in Stet, speaks JSON over HTTP, and keeps its data in Postgres 14 or later.

## Running it

Run these in the project's folder. The first line saves a secret token for the admin, in a file that git ignores. The second builds the service, starts a development database, and serves at http://127.0.0.1:8080. It prints `ready 8080`, and then keeps the terminal until you press Ctrl-C.

    echo "ADMIN_TOKEN=$(openssl rand -hex 16)" > .env
    stet run

For production, build it with `stet release`. There, set `ADMIN_TOKEN`, and name the database in `DATABASE_URL`. `HOST` and `PORT` say where to listen, and `HOSTS` lists the names that it answers to. Several copies can share a database. Don't run a build from before holds on today's database, since it ignores them.

## Checking a show

Open a second terminal in the same folder. The ids below are those of an empty database, and `--json` needs curl 7.82 or later.

First read the admin's token, and define a function that sends a request with the token in `TOKEN`:

    . ./.env
    TOKEN=$ADMIN_TOKEN
    api() { route=$1; shift; curl -s "127.0.0.1:8080$route" -H "Authorization: Bearer $TOKEN" "$@"; echo; }

An admin may do whatever a curator may. This enters the Sun, the Earth, the Moon, and a probe that moves to the Moon:

    api /systems --json '{"name": "Sol", "epoch": "2030-01-01T00:00:00Z",
      "central_body": {"name": "Sun", "radius_km": 696000}}'
    api /systems/1/bodies --json '{"name": "Earth", "kind": "planet", "radius_km": 6371,
      "orbit": {"parent_id": 1, "radius_km": 149600000, "period_seconds": 31558150}}'
    api /systems/1/bodies --json '{"name": "Moon", "kind": "moon", "radius_km": 1737,
      "orbit": {"parent_id": 2, "radius_km": 363300, "period_seconds": 2360592, "angle_degrees": 180}}'
    api /systems/1/bodies --json '{"name": "Probe", "kind": "spacecraft", "radius_km": 0.002,
      "orbit": {"parent_id": 2, "radius_km": 6771, "period_seconds": 5550},
      "transfers": [{"at": "2030-01-04T00:00:00Z",
        "orbit": {"parent_id": 3, "radius_km": 1837, "period_seconds": 7060}}]}'

A presenter gets a token from an admin, who adds an account and then asks for its token. That's only shown once. The admin is account 1, so this one is account 2:

    api /accounts --json '{"name": "Pat", "role": "presenter"}'
    TOKEN=$(api /accounts/2/token -X POST | cut -d '"' -f 4)

Now, as that presenter, ask what the probe circles and what it sees. Then save a show of three cues, each of which looks from one body at another, and check it:

    api '/systems/1/bodies/4/chain?at=2030-01-05T00:00:00Z'
    api '/systems/1/view?from=4&at=2030-01-05T00:00:00Z'

    api /systems/1/shows --json '{"title": "Eclipse", "cues": [
      {"at": "2030-01-01T00:00:00Z", "from_id": 2, "target_id": 1},
      {"at": "2030-01-01T01:00:00Z", "from_id": 2, "target_id": 1},
      {"at": "2030-01-05T00:00:00Z", "from_id": 3, "target_id": 4}]}'
    api /shows/1/check

The first cue fails because the Moon hides the Sun, the second passes, and the third fails because the probe is too small. This is the first one's report:

    {"at": "2030-01-01T00:00:00.000Z", "from": {"id": 2, "name": "Earth"}, "passes": false,
     "target": {"body": {"id": 1, "name": "Sun"}, "direction_degrees": 180, "distance_km": 149600000.000,
                "size_degrees": 0.5331284…, "hidden_by": {"id": 3, "name": "Moon"}, "is_too_small": false},
     "stretches": [{"first": "2030-01-01T00:00:00.000Z", "last": "2030-01-01T00:00:00.000Z",
                    "hidden_by": {"id": 3, "name": "Moon"}, "is_too_small": false}]}

## Timelines, holds and zooms

A timeline says when that eclipse begins and ends:

    api '/systems/1/timeline?from=2&target=1&start=2029-12-31T23:00:00Z&end=2030-01-01T01:00:00Z'

    {"from": {"id": 2, "name": "Earth"}, "target": {"id": 1, "name": "Sun"}, "stretches": [
      {"first": "2029-12-31T23:00:00.000Z", "last": "2029-12-31T23:59:07.000Z", "hidden_by": null, "is_too_small": false},
      {"first": "2029-12-31T23:59:08.000Z", "last": "2030-01-01T00:00:52.000Z", "hidden_by": {"id": 3, "name": "Moon"}, "is_too_small": false},
      {"first": "2030-01-01T00:00:53.000Z", "last": "2030-01-01T01:00:00.000Z", "hidden_by": null, "is_too_small": false}]}

- It judges the target as a view would, at `start` and at every `step_seconds` after it that isn't past `end`. The step is a whole number from 1 to 10^12, and is 1 by default.
- **Nothing between those moments counts.** An eclipse that begins and ends between two of them is missed, by a timeline and by a held cue alike.
- A stretch is a longest run of judged moments with the same `hidden_by` and `is_too_small`. An answer has up to 1,000. If there are more, pass its `next` as `start`.
- The judged moments, times the system's bodies, may be 10,000,000 at most.

A cue may have `hold_seconds`, which is 0 by default. It's then judged at `at` and at each second after, to the end of its hold, and passes only if its target can be seen at all of them. A check gives all of its `stretches`, and its `target` describes the moment `at`. A show's holds may add up to 7,200 seconds.

To zoom, give a cue its own `min_size_degrees`, which replaces the show's for that cue. No zoom uncovers a hidden target.

## Deleting a family

A body's family is itself, every body whose first orbit is around it, and their families in turn. So a spacecraft belongs where it starts, even if it later leaves. This takes out the Earth, the Moon and the probe, once the show that names them has gone. A presenter can't change the sky, so it goes back to the admin's token:

    api /shows/1 -X DELETE
    TOKEN=$ADMIN_TOKEN
    api /systems/1/bodies/2/family -X DELETE

    {"deleted": [{"id": 2, "name": "Earth"}, {"id": 3, "name": "Moon"}, {"id": 4, "name": "Probe"}]}

They're listed in order of id. It's a 409 `in_use`, and nothing is deleted, if the body is the central one, if a cue names any of the family, or if a spacecraft from outside the family ever transfers to one of them.

## Ending a leak

If a presenter's or a curator's token leaks, give that account a new one. Whoever had an admin's token may also have added accounts, or taken new tokens for others, so:

1. Change `ADMIN_TOKEN`, and restart every copy of the server. That's account 1's only token. Use the new one for the rest.
2. List the accounts, with every page of `GET /accounts`.
3. Give each but account 1 a new token, with `POST /accounts/:id/token`.
4. The thief may have been at work meanwhile. So check that each new token still works, and then that the list has no new account. If not, go back to step 2.

No earlier token works after that. Hand out the new ones. An account can't be removed, so throw away the token of any that you don't know.

## Routes

Each needs a bearer token. The roles are `presenter`, `curator` and `admin`, and each may do what those before it may.

| Route | Who | What it does |
|-|-|-|
| `GET /accounts` | admin | Lists each account's `id`, `name` and `role`, by rising id |
| `POST /accounts` | admin | Adds an account, from a `name` and a `role` |
| `POST /accounts/:id/token` | admin | Gives it a new token, which ends its last one. For account 1 it's a 409 `fixed_token` |
| `GET /systems`, `GET /systems/:id` | presenter | Lists systems, or shows one with all of its bodies |
| `POST /systems` | curator | Adds a system and its central body |
| `PUT`, `DELETE /systems/:id` | curator | Sets its `name` and `epoch`, or deletes it with its bodies |
| `GET /systems/:id/bodies/:id` | presenter | Shows a body |
| `POST /systems/:id/bodies` | curator | Adds a `planet`, `moon` or `spacecraft` |
| `PUT`, `DELETE /systems/:id/bodies/:id` | curator | Replaces a body, transfers and all, or deletes it |
| `DELETE /systems/:id/bodies/:id/family` | curator | Deletes a body with its moons, and theirs in turn |
| `GET /systems/:id/bodies/:id/chain?at=` | presenter | Lists a body and its parents, up to the central body |
| `GET /systems/:id/view?from=&at=` | presenter | Reports on every other body, as a check does on a target |
| `GET /systems/:id/timeline?from=&target=&start=&end=` | presenter | Says when a target can be seen |
| `GET`, `POST /systems/:id/shows` | presenter | Lists a system's shows, or adds one |
| `GET /shows/:id`, `GET /shows/:id/check` | presenter | Shows a show, or checks its cues |
| `PUT`, `DELETE /shows/:id` | its author, or a curator | Replaces a show, or deletes it |

- Times are RFC 3339. Lengths are kilometers with up to three decimals, and angles are degrees counterclockwise from one fixed axis.
- An orbit may also have `is_clockwise`. A view, a timeline or a show may have `min_size_degrees`, from 0 to 360, which is one arcminute by default.
- Lists come in pages of up to 100. Pass a page's `next` as `after`, and a `limit` for fewer.
- A name in a query that the route doesn't take is a 400 whose `field` is that name, and nothing changes.
- A refusal has an `error`. A 400 names its `field`, unless the request as a whole can't be read, as when its body isn't a JSON object. A 409 has a `code`, such as `loop`, `in_use`, `name_taken` or `quota`.
- A write that's repeated with the same `idempotency-key` header is done once, apart from making a token.
- `GET /healthz` needs no token, and ignores its query.

NOTES.md has the finer rules, and the quotas.

## Limits

**Speed.** At the quotas, a timeline, a check or the deletion of a family answers within ten seconds. That holds for the optimized builds of `stet release`, `stet run --release` and `stet build`, where the slowest that we could make takes up to about 4 s of one core, on a processor with AVX2. **It doesn't hold under plain `stet run`,** whose development build is up to about ten times slower. There the slowest timelines take over 20 s, and one that reaches 30 s gets a 504.

**Sharing.** Requests that run at once share the cores, and take longer. Nothing limits an account's share of the server, or how many replies are kept for a day under its idempotency keys.

**Rounding.** Places are rounded to the meter, so rounding can decide a tie. A target that's exactly covered, or of exactly the least size, can pass at one second and fail at the next.

A viewpoint on its parent's surface may be up to a meter above it, which lowers the horizon. On the Earth that's by up to 0.03 degrees, or about 8 seconds of a sunset. It matters more on a very small parent. From its surface, one of radius 1 km is 175 to 180 degrees across, and one of 10 m is 131 to 180.

## What's proved

`stet prove` shows that these hold for every input, in each call that returns. They're about the rows that were read and the rounded places that the program works out, and not about the exact circles that were entered.

- **Chains.** In any sky that's accepted, every body has exactly one chain of parents to the central body at every moment, and that's the chain that's reported. A sky is only refused for a loop if it has one.
- **Changes.** No route reaches a system's bodies or orbits to write them, through the functions that src/access.stet has today, without first calling for that system's lock. Unless the whole system is deleted, it's then read back and checked for loops, and a failure stops the commit.
- **Places.** Each body has the size and the orbits that are in its rows. It's at its parent's place, plus the offset of the latest of its orbits to have begun.
- **Surfaces.** A viewpoint whose orbit is at least as wide as its parent's radius is never inside that parent.
- **Distances.** A distance is the length of the line between two places, to the nearest meter, and is the same from either end.
- **Cues.** A cue passes just when its target is large enough and isn't hidden, at every second of its hold. So it fails if a nearer body covers the target, whatever its zoom. A show passes just when all of its cues do.
- **Covering.** The line to a covered target's middle is blocked, and a body covers whatever is dead in line and looks no larger.
- **Stretches.** They have every judged moment exactly once, in order, and agree with the view at that moment. A timeline only stops early after 1,000 whole stretches, and then `next` is the moment that follows.
- **Views.** A view reports on every other body once. The body that's blamed does hide the target, and of the hiders that aren't buried in another, it has the nearest edge.
- **Families.** The bodies that are picked for deletion are just the family, and no other body ever circles one of them. Cues aside, a family is only refused if it's the central body's, or a craft from outside transfers to it.
- **Account 1.** A signed-in caller holds a stored token just when it isn't account 1.

## What's only tested

`stet test --scripts` runs these tests. They try examples and random inputs, so they could miss a mistake.

- **The SQL** is only tested. That includes saving what was sent, reading every row, locking, and finding the cues that name a body.
- **Requests and replies** are only tested. That includes reading a request, refusing a bad one, the quotas, passing the rows and the query to the proved code, and writing JSON.
- **The trigonometry** is only tested, which is an orbit's offset, a direction and an apparent size. So is lifting a viewpoint by no more than a meter, and the rest of the formula for covering. test/model.py compares the whole program with a plain model on random skies.
- **Deleting the family that was picked** is only tested. The tests check that it goes whole or not at all, through crashes and other writes, that the reply lists it, and that every other body stays where it was.
- **Access** is only tested. That includes each route's role, looking up a token, replacing one during a write, and the steps for ending a leak.
- **Speed** is only tested. The scripts in test/ fill the quotas and count the rows that Postgres reads. Those in slow/ time the worst cases that we know, and have to be run by hand, as the top of slow/ten_seconds.py says.

## What's checked as it runs

- The database checks each write. It keeps each parent and each cue's bodies in their own system, and each time in the years 0 to 9999. It allows a system only one central body, and a body only one orbit from any one moment.
- That a craft's transfers are in order of time is checked each time they're used.
- The database doesn't refuse a loop that another program writes. That system's views, timelines, chains and checks would then fail with 500, and so would deleting a family if the loop were of first orbits. A curator can mend it if one body's change leaves no loop at all, and otherwise it has to be mended in SQL.
