import keys
import server/scenarios
import ./fixtures { add_account, admin, with_server }

with scenarios, Keys, keys.KeyChecks = fixtures.server_keys()

test "only admins hand out tokens, and a new token ends the last one" {
  with_server(() => {
    cora = add_account("cora", "curator")
    expect cora.post("/accounts/2/token", "").status() == 403
    expect cora.post("/accounts", `{"name":"eve","role":"admin"}`).status() == 403
    expect admin().post("/accounts/2/token", "").status() == 201
    expect cora.post("/accounts/2/token", "").status() == 401
  })
}
