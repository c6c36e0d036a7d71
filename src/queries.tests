import keys
import server/scenarios { Reply, anonymous }
import ./fixtures { add_observatory_system, admin, earth_id, epoch, sun_id, with_server }

with scenarios, Keys, keys.KeyChecks = fixtures.server_keys()

fn is_refused_for(reply: Reply, name: Str) -> Bool {
  reply.status() == 400 and reply.text_at("field") == name
}

test "a timeline refuses a slip in the name of its least size" {
  with_server(() => {
    sol = add_observatory_system()
    path = "{sol.path()}/timeline?from={earth_id}&target={sun_id}&start={epoch}&end={epoch}"
    expect is_refused_for(admin().get("{path}&min_size=1"), "min_size")
    expect admin().get("{path}&min_size_degrees=1").json_at("stretches.0.is_too_small") == "true"
  })
}

test "a family isn't deleted by a request that asks for a dry run" {
  with_server(() => {
    sol = add_observatory_system()
    path = "{sol.path()}/bodies/{earth_id}/family?dry_run=true"
    expect is_refused_for(admin().delete(path), "dry_run")
    expect anonymous().delete(path).status() == 401
    expect admin().get(sol.path()).int_at("bodies.size") == 3
  })
}

test "the health check ignores its query" {
  with_server(() => { expect anonymous().get("/healthz?x=1").status() == 200 })
}
