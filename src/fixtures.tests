// What the tests of the routes share. They run the real server beside an empty database, on a
// simulated network and clock.
import json
import keys { FakeKeys }
import server/db { Schema }
import server/scenarios { Reply, TestClient, as_user }
import server/test_db
import ./database
import ./main

const admin_token: Str = "the admin's token for tests"

// The test database accepts any client, so its password is empty.
pub fn server_keys() -> FakeKeys {
  FakeKeys.with_keys([("DATABASE_URL", "".bytes), ("ADMIN_TOKEN", admin_token.bytes)])
}

pub fn with_server(scene: fn()) { test_db.run(main.main, database.Migrations.steps, scene) }

pub fn with_token(name: Str, token: Str) -> TestClient {
  as_user(name).with_header("authorization", "Bearer {token}")
}

pub fn admin() -> TestClient { with_token("admin", admin_token) }

pub fn add_account(name: Str, role: Str) -> TestClient {
  body = json.object().text("name", name).text("role", role).finish()
  id = admin().post("/accounts", body).int_at("id")
  with_token(name, admin().post("/accounts/{id}/token", "").text_at("token"))
}

pub const epoch: Str = "2030-01-01T00:00:00Z"

// A time on the epoch's day, such as "00:05:00".
pub fn at(time_of_day: Str) -> Text { "2030-01-01T{time_of_day}Z" }

pub fn system_json(name: Str) -> Text {
  json.object()
    .text("name", name)
    .text("epoch", epoch)
    .object("central_body", json.object().text("name", "Sun").int("radius_km", 100))
    .finish()
}

// Each takes four hours.
pub fn orbit_json(parent: Int, km: Int = 1000, degrees: Int = 0) -> Text {
  """
    \{"parent_id":{parent},"radius_km":{km},"period_seconds":14400,"angle_degrees":{degrees}}
    """
}

pub fn transfer_json(time_of_day: Str, orbit: Str) -> Text {
  "\{\"at\":\"{at(time_of_day)}\",\"orbit\":{orbit}}"
}

pub fn body_json(name: Str, kind: Str, km: Int, orbit: Str, transfers: [Text] = []) -> Text {
  """
    \{"name":"{name}","kind":"{kind}","radius_km":{km},
    "orbit":{orbit},"transfers":[{transfers.join(",")}]}
    """
}

pub data TestSystem { id: Int, sun: Int }

pub fn add_system(name: Str = "Sol") -> TestSystem {
  added = admin().post("/systems", system_json(name))
  TestSystem { id: added.int_at("id"), sun: added.int_at("bodies.0.id") }
}

pub fn TestSystem.path(self) -> Text { "/systems/{@id}" }

pub fn TestSystem.add(self, body: Str) -> Int {
  admin().post("{@path()}/bodies", body).int_at("id")
}

pub fn TestSystem.replace(self, id: Int, body: Str) -> Reply {
  admin().put("{@path()}/bodies/{id}", body)
}

pub fn cue_json(time_of_day: Str, from: Int, target: Int) -> Text {
  json.object().text("at", at(time_of_day)).int("from_id", from).int("target_id", target).finish()
}

pub fn show_json(title: Str, cues: [Text]) -> Text {
  "\{\"title\":\"{title}\",\"cues\":[{cues.join(",")}]}"
}

pub fn TestSystem.add_show(self, cues: [Text]) -> Int {
  admin().post("{@path()}/shows", show_json("Tour", cues)).int_at("id")
}
