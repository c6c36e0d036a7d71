import keys
import server/scenarios { kill, start }
import ./fixtures {
  add_account, add_system, admin, body_json, orbit_json, transfer_json, with_server,
}

with scenarios, Keys, keys.KeyChecks = fixtures.server_keys()

test "a spacecraft outlasts a kill, with its transfers in order" {
  with_server(() => {
    sol = add_system()
    mars = sol.add(body_json("Mars", "planet", 5, orbit_json(sol.sun)))
    transfers = [
      transfer_json("02:00:00", orbit_json(sol.sun)),
      transfer_json("01:00:00", orbit_json(mars, km: 20, degrees: 90)),
    ]
    ship = sol.add(body_json("Ship", "spacecraft", 1, orbit_json(sol.sun), transfers))

    kill()
    start([])
    found = add_account("pat", "presenter").get("{sol.path()}/bodies/{ship}")
    expect found.int_at("orbit.parent_id") == sol.sun and found.int_at("transfers.size") == 2
    expect found.text_at("transfers.0.at") == "2030-01-01T01:00:00.000Z"
    expect found.json_at("transfers.0.orbit")
      == `{"parent_id":2,"radius_km":20.000,"period_seconds":14400,"angle_degrees":90.000000,"is_clockwise":false}`
  })
}

test "a body that makes no sense is refused, and the reply names the field" {
  with_server(() => {
    (sol, other) = (add_system(), add_system("Other"))
    (good, foreign) = (orbit_json(sol.sun), orbit_json(other.sun))
    noon = transfer_json("12:00:00", good)
    for (body, field) in [
      (body_json("X", "planet", 0, good), "radius_km"),
      (body_json("X", "planet", 1, "null"), "orbit"),
      (body_json("X", "central", 1, "null"), "kind"),
      (body_json("X", "planet", 1, foreign), "orbit.parent_id"),
      (body_json("X", "planet", 1, good.replace("14400", "0")), "orbit.period_seconds"),
      (body_json("X", "planet", 1, orbit_json(sol.sun, degrees: 360)), "orbit.angle_degrees"),
      (body_json("X", "moon", 1, good, [noon]), "transfers"),
      (body_json("X", "spacecraft", 1, good, [noon, noon]), "transfers"),
      (
        body_json("X", "spacecraft", 1, good, [transfer_json("12:00:00", foreign)]),
        "transfers[0].orbit.parent_id",
      ),
    ] {
      refused = admin().post("{sol.path()}/bodies", body)
      expect refused.status() == 400 and refused.text_at("field") == field
    }

    taken = admin().post("{sol.path()}/bodies", body_json("Sun", "planet", 1, good))
    expect taken.text_at("code") == "name_taken"
    expect admin().get(sol.path()).int_at("bodies.size") == 1
    expect admin().get("{sol.path()}/bodies/{other.sun}").status() == 404
  })
}

test "a retry doesn't add a body twice, even if a reply is lost" {
  with_server(() => {
    (sol, client) = (add_system(), admin().with_header("idempotency-key", "k"))
    mars = body_json("Mars", "planet", 5, orbit_json(sol.sun))
    _ = simulate(only: [:lost_reply], () => client.post("{sol.path()}/bodies", mars))
    expect client.post("{sol.path()}/bodies", mars).status() == 201
    expect admin().get(sol.path()).int_at("bodies.size") == 2
  })
}
