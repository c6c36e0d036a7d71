# Orbits Within Orbits

A planetarium service, over HTTP and on Postgres. Curators enter planets, moons and spacecraft, each on a circular orbit around a parent. Presenters ask for the view from any of them, and have their shows checked for targets that are hidden or too small to see.

## Running it

It needs Postgres 14 or later. This builds it, and serves it at http://127.0.0.1:8080 on a development database:

    export ADMIN_TOKEN=$(openssl rand -hex 16)
    stet run

`stet release` builds it for production, where `DATABASE_URL` names the database. `HOST` and `PORT` say where to listen, and `HOSTS` lists the names that it answers to. Several copies can share a database.

## An eclipse

With the same `ADMIN_TOKEN`, on an empty database:

    api() { path=$1; shift; curl -s "127.0.0.1:8080$path" -H "Authorization: Bearer $ADMIN_TOKEN" "$@"; echo; }

    api /systems --json '{"name": "Sol", "epoch": "2030-01-01T00:00:00Z",
      "central_body": {"name": "Sun", "radius_km": 696000}}'
    api /systems/1/bodies --json '{"name": "Earth", "kind": "planet", "radius_km": 6371,
      "orbit": {"parent_id": 1, "radius_km": 149600000, "period_seconds": 31558150}}'
    api /systems/1/bodies --json '{"name": "Moon", "kind": "moon", "radius_km": 1737,
      "orbit": {"parent_id": 2, "radius_km": 363300, "period_seconds": 2360592, "angle_degrees": 180}}'
    api /systems/1/bodies --json '{"name": "Probe", "kind": "spacecraft", "radius_km": 0.002,
      "orbit": {"parent_id": 2, "radius_km": 6771, "period_seconds": 5550},
      "transfers": [{"at": "2030-01-04T00:00:00Z",
        "orbit": {"parent_id": 3, "radius_km": 1837, "period_seconds": 7060}}]}'

    api '/systems/1/bodies/4/chain?at=2030-01-05T00:00:00Z'
    api '/systems/1/view?from=4&at=2030-01-05T00:00:00Z'

    api /systems/1/shows --json '{"title": "Eclipse", "cues": [
      {"at": "2030-01-01T00:00:00Z", "from_id": 2, "target_id": 1},
      {"at": "2030-01-01T01:00:00Z", "from_id": 2, "target_id": 1},
      {"at": "2030-01-05T00:00:00Z", "from_id": 3, "target_id": 4}]}'
    api /shows/1/check

The first cue fails because the Moon hides the Sun, the second passes, and the third fails because the probe is too small. This is the first one's report:

    {"at": "2030-01-01T00:00:00.000Z", "from": {"id": 2, "name": "Earth"}, "passes": false,
     "target": {"body": {"id": 1, "name": "Sun"}, "direction_degrees": 180, "distance_km": 149600000.000,
                "size_degrees": 0.5331284…, "hidden_by": {"id": 3, "name": "Moon"}, "is_too_small": false}}

## Routes

Each needs a bearer token. The roles are `presenter`, `curator` and `admin`, and each may do what those before it may.

| Route | Who | What it does |
|-|-|-|
| `POST /accounts` | admin | Adds an account, from a `name` and a `role` |
| `POST /accounts/:id/token` | admin | Gives it a new token, which ends its last one |
| `GET /systems`, `GET /systems/:id` | presenter | Lists systems, or shows one with all of its bodies |
| `POST /systems` | curator | Adds a system and its central body |
| `PUT`, `DELETE /systems/:id` | curator | Sets its `name` and `epoch`, or deletes it with its bodies |
| `GET /systems/:id/bodies/:id` | presenter | Shows a body |
| `POST /systems/:id/bodies` | curator | Adds a `planet`, `moon` or `spacecraft` |
| `PUT`, `DELETE /systems/:id/bodies/:id` | curator | Replaces a body, transfers and all, or deletes it |
| `GET /systems/:id/bodies/:id/chain?at=` | presenter | Lists a body and its parents, up to the central body |
| `GET /systems/:id/view?from=&at=` | presenter | Reports on every other body, as a check does on a target |
| `GET`, `POST /systems/:id/shows` | presenter | Lists a system's shows, or adds one |
| `GET /shows/:id`, `GET /shows/:id/check` | presenter | Shows a show, or checks its cues |
| `PUT`, `DELETE /shows/:id` | its author, or a curator | Replaces a show, or deletes it |

- Times are RFC 3339. Lengths are kilometers with up to three decimals, and angles are degrees counterclockwise from one fixed axis.
- An orbit may also have `is_clockwise`. A view or a show may have `min_size_degrees`, which is one arcminute by default.
- Lists come in pages of up to 100. Pass a page's `next` as `after`.
- A refusal has an `error`. A 400 names its `field`, unless the request as a whole can't be read, as when its body isn't a JSON object. A 409 has a `code`, such as `loop`, `in_use`, `name_taken` or `quota`.
- A write that's repeated with the same `idempotency-key` header is done once, apart from making a token.
- `GET /healthz` needs no token.

NOTES.md has the finer rules, and the quotas.

## What's proved

These hold for every input, in each call that returns.

- **In any sky that's accepted, every body has exactly one chain of parents to the central body, at every moment.** A sky is only refused for a loop if some body really has no chain at the moment that's named. The chain that's worked out for a body is that chain.
- **Every body is at its parent's place plus its current orbit's offset,** and the current orbit is the latest to have begun. The offset's trigonometry is only tested.
- **The distance between two bodies is the same from either end.** That it's the right distance is only tested.
- **A target isn't visible if a nearer body covers it.** It's visible just when its size is at least the minimum, no nearer body covers it, and neither it nor the viewpoint is buried in another body. The body that's blamed is one that hides it.
- "Covers" is an exact formula in whole meters. It's proved that the line to a covered target's middle is blocked, and that a body covers whatever is dead in line and looks no larger. Beyond that, the formula is only tested, against tracing rays.

## What's only tested, or checked as it runs

- The loop check runs on each change to a body, under a lock on its system, and again for each view, chain and check. That no route skips it, and that changes at the same time can't slip past it, is tested.
- Directions and apparent sizes are tested, and so is all that lies between HTTP, the tables and the proved code, including that a cue passes just when its target is visible. test/model.py compares the built program with a plain model on random skies.
- The database keeps each parent and each cue's bodies in their own system, and allows a system only one central body.
- Roles are tested on every route.
- test/largest.py fills the quotas. At that size, the slowest view or check takes about a second.
