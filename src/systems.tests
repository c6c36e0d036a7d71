import keys
import server/scenarios { anonymous }
import ./fixtures { add_account, admin, system_json, with_server }

with scenarios, Keys, keys.KeyChecks = fixtures.server_keys()

test "only curators add systems, and each has its own name" {
  with_server(() => {
    (cora, pat) = (add_account("cora", "curator"), add_account("pat", "presenter"))
    expect anonymous().post("/systems", system_json("Sol")).status() == 401
    expect pat.post("/systems", system_json("Sol")).status() == 403
    expect cora.post("/systems", system_json("Sol")).text_at("name") == "Sol"
    expect cora.post("/systems", system_json("Sol")).text_at("code") == "name_taken"
  })
}

test "a new system has just its central body, and anyone with an account can read it" {
  with_server(() => {
    id = admin().post("/systems", system_json("Sol")).int_at("id")
    pat = add_account("pat", "presenter")
    expect pat.get("/systems").text_at("items.0.name") == "Sol"
    expect pat.get("/systems/{id}").json_at("bodies")
      == `[{"id":1,"name":"Sun","kind":"central","radius_km":100.000,"transfers":[]}]`
    expect pat.get("/systems/{id + 1}").status() == 404
    expect anonymous().get("/systems/{id}").status() == 401
  })
}
