import keys
import server/scenarios { anonymous }
import ./fixtures {
  add_account, add_system, admin, at, body_json, epoch, is_conflict, orbit_json, system_change_json,
  system_json, transfer_json, with_server,
}

with scenarios, Keys, keys.KeyChecks = fixtures.server_keys()

test "only curators add systems, and each has its own name" {
  with_server(() => {
    (cora, pat) = (add_account("cora", "curator"), add_account("pat", "presenter"))
    expect anonymous().post("/systems", system_json("Sol")).status() == 401
    expect pat.post("/systems", system_json("Sol")).status() == 403
    expect cora.post("/systems", system_json("Sol")).text_at("name") == "Sol"
    expect is_conflict(cora.post("/systems", system_json("Sol")), "name_taken")
  })
}

test "a new system has just its central body, and anyone with an account can read it" {
  with_server(() => {
    id = admin().post("/systems", system_json("Sol")).int_at("id")
    pat = add_account("pat", "presenter")
    expect pat.get("/systems").text_at("items.0.name") == "Sol"
    expect pat.get("/systems/{id}").json_at("bodies")
      == `[{"id":1,"name":"Sun","kind":"central","radius_km":100.000,"transfers":[]}]`
    expect pat.get("/systems/{id + 1}").status() == 404
    expect anonymous().get("/systems/{id}").status() == 401
  })
}

test "a system can be renamed, and a new epoch moves its bodies" {
  with_server(() => {
    (sol, _) = (add_system(), add_system("Other"))
    _ = sol.add(body_json("Mars", "planet", 5, orbit_json(sol.sun)))
    change = system_change_json("Home", at("01:00:00"))
    taken = system_change_json("Other", at("01:00:00"))
    expect is_conflict(admin().put(sol.path(), taken), "name_taken")
    expect admin().put(sol.path(), change).text_at("name") == "Home"
    expect admin().put(sol.path(), change).status() == 200

    view = admin().get("{sol.path()}/view?from={sol.sun}&at={epoch}")
    expect view.json_at("bodies.0.direction_degrees") == "270"
  })
}

test "a new epoch doesn't move a craft that has transferred" {
  with_server(() => {
    sol = add_system()
    _ = sol.add(body_json("Mars", "planet", 1, orbit_json(sol.sun)))
    transfer = transfer_json(at("01:00:00"), orbit_json(sol.sun, km: 3000, degrees: 90))
    _ = sol.add(body_json("Ship", "spacecraft", 1, orbit_json(sol.sun, km: 2000), [transfer]))
    view = "{sol.path()}/view?from={sol.sun}&at={at("02:00:00")}"

    before = admin().get(view)
    expect [0, 1].map(i => before.json_at("bodies.{i}.direction_degrees")) == ["180", "180"]
    expect before.text_at("bodies.1.hidden_by.name") == "Mars"

    expect admin().put(sol.path(), system_change_json("Sol", at("01:00:00"))).status() == 200
    after = admin().get(view)
    expect [0, 1].map(i => after.json_at("bodies.{i}.direction_degrees")) == ["90", "180"]
    expect after.json_at("bodies.1.distance_km") == "3000.000"
    expect after.json_at("bodies.1.hidden_by") == "null"
  })
}

test "a system goes with its bodies, but not while it has a show" {
  with_server(() => {
    (sol, other) = (add_system(), add_system("Other"))
    for each in [sol, other] {
      _ = each.add(body_json("Mars", "planet", 5, orbit_json(each.sun)))
    }

    show = sol.add_show([])
    expect is_conflict(admin().delete(sol.path()), "in_use")
    expect admin().delete("/shows/{show}").status() == 204
    expect admin().delete(sol.path()).status() == 204
    expect admin().get(sol.path()).status() == 404
    expect admin().get(other.path()).int_at("bodies.1.orbit.parent_id") == other.sun
  })
}
