// These tests run the real server beside an empty database, on a simulated network and clock.
import json
import keys { FakeKeys }
import server/db { Schema }
import server/scenarios { TestClient, anonymous, as_user }
import server/test_db

with scenarios

const admin_token: Str = "the admin's token for tests"

// The test database accepts any client, so its password is empty.
with Keys, KeyChecks =
  FakeKeys.with_keys([("DATABASE_URL", "".bytes), ("ADMIN_TOKEN", admin_token.bytes)])

fn with_server(scene: fn()) { test_db.run(main, database.Migrations.steps, scene) }

fn with_token(name: Str, token: Str) -> TestClient {
  as_user(name).with_header("authorization", "Bearer {token}")
}

fn admin() -> TestClient { with_token("admin", admin_token) }

fn add_account(name: Str, role: Str) -> TestClient {
  body = json.object().text("name", name).text("role", role).finish()
  id = admin().post("/accounts", body).int_at("id")
  with_token(name, admin().post("/accounts/{id}/token", "").text_at("token"))
}

test "only admins hand out tokens, and a new token ends the last one" {
  with_server(() => {
    cora = add_account("cora", "curator")
    expect cora.post("/accounts/2/token", "").status() == 403
    expect cora.post("/accounts", `{"name":"eve","role":"admin"}`).status() == 403
    expect admin().post("/accounts/2/token", "").status() == 201
    expect cora.post("/accounts/2/token", "").status() == 401
  })
}

const sol =
  `{"name":"Sol","epoch":"2030-01-01T00:00:00Z","central_body":{"name":"Sun","radius_km":696000}}`

test "only curators add systems, and each has its own name" {
  with_server(() => {
    (cora, pat) = (add_account("cora", "curator"), add_account("pat", "presenter"))
    expect anonymous().post("/systems", sol).status() == 401
    expect pat.post("/systems", sol).status() == 403
    expect cora.post("/systems", sol).text_at("name") == "Sol"
    expect cora.post("/systems", sol).text_at("code") == "name_taken"
  })
}

test "a new system has just its central body, and anyone with an account can read it" {
  with_server(() => {
    id = admin().post("/systems", sol).int_at("id")
    pat = add_account("pat", "presenter")
    expect pat.get("/systems").text_at("items.0.name") == "Sol"
    expect pat.get("/systems/{id}").json_at("bodies")
      == `[{"id":1,"name":"Sun","kind":"central","radius_km":696000.000}]`
    expect pat.get("/systems/{id + 1}").status() == 404
    expect anonymous().get("/systems/{id}").status() == 401
  })
}
