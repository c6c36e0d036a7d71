import keys
import tasks
import server/scenarios { kill, start }
import ./fixtures {
  add_account, add_system, admin, at, body_json, is_conflict, is_refused_for, orbit_json,
  transfer_json, with_server,
}

with scenarios, Keys, keys.KeyChecks = fixtures.server_keys()

test "a spacecraft outlasts a kill, with its transfers in order" {
  with_server(() => {
    sol = add_system()
    mars = sol.add(body_json("Mars", "planet", 5, orbit_json(sol.sun)))
    transfers = [
      transfer_json(at("02:00:00"), orbit_json(sol.sun)),
      transfer_json(at("01:00:00"), orbit_json(mars, km: 20, degrees: 90)),
    ]
    ship = sol.add(body_json("Ship", "spacecraft", 1, orbit_json(sol.sun), transfers))

    kill()
    start([])
    found = add_account("pat", "presenter").get("{sol.path()}/bodies/{ship}")
    expect found.int_at("orbit.parent_id") == sol.sun and found.int_at("transfers.size") == 2
    expect found.text_at("transfers.0.at") == "2030-01-01T01:00:00.000Z"
    expect found.json_at("transfers.0.orbit")
      == `{"parent_id":2,"radius_km":20.000,"period_seconds":14400,"angle_degrees":90.000000,"is_clockwise":false}`
  })
}

test "a body that makes no sense is refused, and the reply names the field" {
  with_server(() => {
    (sol, other) = (add_system(), add_system("Other"))
    (good, foreign) = (orbit_json(sol.sun), orbit_json(other.sun))
    noon = transfer_json(at("12:00:00"), good)
    for (body, field) in [
      (body_json("X", "planet", 0, good), "radius_km"),
      (body_json("X", "planet", 1, "null"), "orbit"),
      (body_json("X", "central", 1, "null"), "kind"),
      (body_json("X", "planet", 1, foreign), "orbit.parent_id"),
      (body_json("X", "planet", 1, orbit_json(sol.sun, seconds: 0)), "orbit.period_seconds"),
      (body_json("X", "planet", 1, orbit_json(sol.sun, degrees: 360)), "orbit.angle_degrees"),
      (body_json("X", "moon", 1, good, [noon]), "transfers"),
      (body_json("X", "spacecraft", 1, good, [noon, noon]), "transfers"),
      (
        body_json("X", "spacecraft", 1, good, [transfer_json(at("12:00:00"), foreign)]),
        "transfers[0].orbit.parent_id",
      ),
    ] {
      refused = admin().post("{sol.path()}/bodies", body)
      expect is_refused_for(refused, field)
    }

    taken = admin().post("{sol.path()}/bodies", body_json("Sun", "planet", 1, good))
    expect is_conflict(taken, "name_taken")
    expect admin().get(sol.path()).int_at("bodies.size") == 1
    expect admin().get("{sol.path()}/bodies/{other.sun}").status() == 404
  })
}

test "a missing parent is refused ahead of a name that's taken, and names are compared exactly" {
  with_server(() => {
    sol = add_system()
    mars = body_json("Mars", "planet", 1, orbit_json(sol.sun))
    _ = sol.add(mars)

    bodies = "{sol.path()}/bodies"
    orphan = body_json("Mars", "planet", 1, orbit_json(999))
    expect is_refused_for(admin().post(bodies, orphan), "orbit.parent_id")
    expect is_conflict(admin().post(bodies, mars), "name_taken")
    expect admin().post(bodies, body_json("mars", "planet", 1, orbit_json(sol.sun))).status() == 201
  })
}

test "transfers are compared and given back in UTC, whatever zones they're sent in" {
  with_server(() => {
    sol = add_system()
    (bodies, orbit) = ("{sol.path()}/bodies", orbit_json(sol.sun))
    both = [transfer_json("2030-01-01T02:00:00+01:00", orbit), transfer_json(at("01:00:00"), orbit)]
    refused = admin().post(bodies, body_json("Ship", "spacecraft", 1, orbit, both))
    expect is_refused_for(refused, "transfers")

    added = admin().post(bodies, body_json("Ship", "spacecraft", 1, orbit, both[..1]))
    expect added.status() == 201 and added.text_at("transfers.0.at") == "2030-01-01T01:00:00.000Z"
  })
}

test "a retry doesn't add a body twice, even if a reply is lost" {
  with_server(() => {
    (sol, client) = (add_system(), admin().with_header("idempotency-key", "k"))
    mars = body_json("Mars", "planet", 5, orbit_json(sol.sun))
    _ = simulate(only: [:lost_reply], () => client.post("{sol.path()}/bodies", mars))
    expect client.post("{sol.path()}/bodies", mars).status() == 201
    expect admin().get(sol.path()).int_at("bodies.size") == 2
  })
}

fn craft(name: Str, parent: Int, transfers: [(Str, Int)] = []) -> Text {
  listed = transfers.map(((time, next)) => transfer_json(at(time), orbit_json(next)))
  body_json(name, "spacecraft", 1, orbit_json(parent), listed)
}

test "a change that makes a loop at any moment is refused, and leaves no trace" {
  with_server(() => {
    sol = add_system()
    ship = sol.add(craft("Ship", sol.sun))
    probe = sol.add(craft("Probe", ship, [("02:00:00", sol.sun)]))
    before = admin().get(sol.path()).body

    expect sol.replace(ship, craft("Ark", ship)).text_at("error")
      == "Body {ship} would be in a loop of parents from the start."
    early = sol.replace(ship, craft("Ark", sol.sun, [("01:59:59.999999", probe)]))
    expect is_conflict(early, "loop")
    expect early.text_at("error").contains("at 2030-01-01T01:59:59.999999Z")
    expect admin().get(sol.path()).body == before

    expect sol.replace(ship, craft("Ark", sol.sun, [("02:00:00", probe)])).text_at("name") == "Ark"

    // Now the probe's transfer is all that prevents a loop.
    expect is_conflict(sol.replace(probe, craft("Probe", ship)), "loop")
  })
}

test "when three changes at once would close a loop, just two are saved" {
  with_server(() => {
    sol = add_system()
    ids = [0, 1, 2].map(i => sol.add(craft("{i}", sol.sun)))
    statuses = simulate(only: [], () => tasks.map_index(3, i => {
      sol.replace(ids[i], craft("{i}", ids[(i + 1) % 3])).status()
    }))

    expect statuses.sorted() == [200, 200, 409]
  })
}

test "the central body can be renamed, but stays central" {
  with_server(() => {
    sol = add_system()
    mars = sol.add(body_json("Mars", "planet", 5, orbit_json(sol.sun)))
    expect sol.replace(sol.sun, body_json("Helios", "central", 7, "null")).text_at("name")
      == "Helios"
    expect is_conflict(sol.replace(sol.sun, body_json("Mars", "central", 7, "null")), "name_taken")
    expect sol.replace(sol.sun, body_json("Sun", "central", 7, orbit_json(mars))).status() == 400
    expect sol.replace(sol.sun, craft("Sun", mars)).status() == 400
    expect sol.replace(mars, body_json("Mars", "central", 5, "null")).status() == 400
    expect add_system("Other").replace(mars, craft("Mars", sol.sun)).status() == 404
  })
}

test "a body can't be deleted while anything ever circles it" {
  with_server(() => {
    sol = add_system()
    (first, later) = (sol.add(craft("First", sol.sun)), sol.add(craft("Later", sol.sun)))
    probe = sol.add(craft("Probe", first, [("02:00:00", later)]))
    for id in [sol.sun, first, later] {
      expect is_conflict(admin().delete("{sol.path()}/bodies/{id}"), "in_use")
    }

    expect admin().delete("{add_system("Other").path()}/bodies/{probe}").status() == 404
    for id in [probe, first, later] {
      expect admin().delete("{sol.path()}/bodies/{id}").status() == 204
    }

    expect is_conflict(admin().delete("{sol.path()}/bodies/{sol.sun}"), "in_use")
  })
}
