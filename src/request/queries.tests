import keys
import server/scenarios { Call, Reply, anonymous }
import ../fixtures {
  add_account, add_observatory_system, add_system, admin, body_json, epoch, every_row, every_write,
  is_conflict, is_refused_for, orbit_json, with_server, write_routes,
}

with scenarios, Keys, keys.KeyChecks = fixtures.server_keys()

test "a timeline refuses a slip in the name of its least size" {
  with_server(() => {
    sol = add_observatory_system()
    path =
      "{sol.system.path()}/timeline?from={sol.earth}&target={sol.sun}&start={epoch}&end={epoch}"
    expect is_refused_for(admin().get("{path}&min_size=1"), "min_size")
    expect admin().get("{path}&min_size_degrees=1").json_at("stretches.0.is_too_small") == "true"
  })
}

test "a family isn't deleted by a request that asks for a dry run" {
  with_server(() => {
    sol = add_observatory_system()
    path = "{sol.system.path()}/bodies/{sol.earth}/family?dry_run=true"
    expect is_refused_for(admin().delete(path), "dry_run")
    expect anonymous().delete(path).status() == 401
    expect admin().get(sol.system.path()).int_at("bodies.size") == 3
  })
}

test "a name may be escaped, HEAD takes what GET does, and a role is refused first" {
  with_server(() => {
    expect admin().get("/systems?%6Cimit=1").status() == 200
    expect admin().call("HEAD", "/systems?limit=1", "").status() == 200
    expect admin().call("HEAD", "/systems?size=1", "").status() == 400
    expect add_account("pat", "presenter").get("/accounts?size=1").status() == 403
  })
}

test "a request that's refused for a name doesn't use up its idempotency key" {
  with_server(() => {
    (sol, client) = (add_system(), admin().with_header("idempotency-key", "k"))
    bodies = "{sol.path()}/bodies"
    mars = body_json("Mars", "planet", 1, orbit_json(sol.sun))
    venus = body_json("Venus", "planet", 1, orbit_json(sol.sun))
    expect is_refused_for(client.post("{bodies}?x=1", mars), "x")
    for _ in 0..2 { expect client.post(bodies, mars).status() == 201 }
    expect is_conflict(client.post(bodies, venus), "key_reused")

    saved = admin().get(sol.path())
    expect saved.int_at("bodies.size") == 2 and saved.text_at("bodies.1.name") == "Mars"
  })
}

test "a missing route is refused first, then a name, then a missing system and then a bad page" {
  with_server(() => {
    expect admin().get("/nowhere?x=1").status() == 404
    expect is_refused_for(admin().get("/systems/999/shows?x=1"), "x")
    expect admin().get("/systems/999/shows").status() == 404
    expect admin().get("/systems/999/shows?after=x").status() == 404
  })
}

test "the health check ignores its query" {
  with_server(() => { expect anonymous().get("/healthz?x=1").status() == 200 })
}

// This is from the README, and not from the code.
table documented_names(route: Str) -> Str {
  "GET /accounts" or "GET /systems" or "GET /systems/:system_id/shows" => "after limit"
  "GET /systems/:system_id/bodies/:id/chain" => "at"
  "GET /systems/:system_id/view"             => "from at min_size_degrees"
  "GET /systems/:system_id/timeline"         => "from target start end step_seconds min_size_degrees"
  else                                       => ""
}

// These are the names that any route takes, and some that are in a path or a body.
const names: Str =
  "after limit at from target start end step_seconds min_size_degrees id system_id title At at[]"

// This finds each route by itself, including any that's added later.
test "every route refuses just the names that it doesn't take, and a stranger first" {
  with_server(() => {
    _ = add_observatory_system().system.add_show([])
    for (method, pattern) in scenarios.served_routes() {
      if pattern == "/healthz" { continue }

      path = scenarios.fill_in_path(pattern, ["1"])[0]
      taken = documented_names("{method} {pattern}").words().list()
      for name in names.words() {
        // The last name is never taken, and the first that isn't is the one that's refused.
        reply = admin().call(method, "{path}?{name}=1&last=1", "")
        expect is_refused_for(reply, if taken.has(name) { "last" } else { name })
      }

      expect anonymous().call(method, "{path}?last=1", "").status() == 401
    }
  })
}

test "no write is saved with a name that it doesn't take, however that's spelled" {
  route = each(0..write_routes)
  with_server(() => {
    write = every_write()[route]
    before = every_row()
    for query in ["dry_run=true", "dry_run=", "dry_run", "&dry%5Frun=%FF", "=1", "%FF%00=1"] {
      expect Call { ..write, path: "{write.path}?{query}" }.send().status() == 400
    }

    expect every_row() == before
    expect 200 <= Call { ..write, path: "{write.path}?" }.send().status() < 300
  })
}
