// What the tests of the routes share. They run the real server beside an empty database, on a
// simulated network and clock.
import json
import keys { FakeKeys }
import server/db { Schema }
import server/scenarios { Call, Reply, TestClient, as_user }
import server/test_db
import ./database
import ./main

const admin_token: Str = "the admin's token for tests"

// The test database accepts any client, so its password is empty.
pub fn server_keys() -> FakeKeys {
  FakeKeys.with_keys([("DATABASE_URL", "".bytes), ("ADMIN_TOKEN", admin_token.bytes)])
}

pub fn with_server(scene: fn()) { test_db.run(main.main, database.Migrations.steps, scene) }

pub fn with_token(name: Str, token: Str) -> TestClient {
  as_user(name).with_header("authorization", "Bearer {token}")
}

pub fn admin() -> TestClient { with_token("admin", admin_token) }

pub fn add_account(name: Str, role: Str) -> TestClient {
  body = json.object().text("name", name).text("role", role).finish()
  id = admin().post("/accounts", body).int_at("id")
  with_token(name, admin().post("/accounts/{id}/token", "").text_at("token"))
}

pub const epoch: Str = "2030-01-01T00:00:00Z"

// A time on the epoch's day, such as "00:05:00".
pub fn at(time_of_day: Str) -> Text { "2030-01-01T{time_of_day}Z" }

pub fn system_json(name: Str) -> Text {
  json.object()
    .text("name", name)
    .text("epoch", epoch)
    .object("central_body", json.object().text("name", "Sun").int("radius_km", 100))
    .finish()
}

// Each takes four hours.
pub fn orbit_json(parent: Int, km: Int = 1000, degrees: Int = 0) -> Text {
  """
    \{"parent_id":{parent},"radius_km":{km},"period_seconds":14400,"angle_degrees":{degrees}}
    """
}

pub fn transfer_json(time_of_day: Str, orbit: Str) -> Text {
  "\{\"at\":\"{at(time_of_day)}\",\"orbit\":{orbit}}"
}

pub fn body_json(name: Str, kind: Str, km: Int, orbit: Str, transfers: [Text] = []) -> Text {
  """
    \{"name":"{name}","kind":"{kind}","radius_km":{km},
    "orbit":{orbit},"transfers":[{transfers.join(",")}]}
    """
}

pub data TestSystem { id: Int, sun: Int }

pub fn add_system(name: Str = "Sol") -> TestSystem {
  added = admin().post("/systems", system_json(name))
  TestSystem { id: added.int_at("id"), sun: added.int_at("bodies.0.id") }
}

pub fn TestSystem.path(self) -> Text { "/systems/{@id}" }

pub fn TestSystem.add(self, body: Str) -> Int {
  admin().post("{@path()}/bodies", body).int_at("id")
}

pub fn TestSystem.replace(self, id: Int, body: Str) -> Reply {
  admin().put("{@path()}/bodies/{id}", body)
}

pub fn cue_json(time_of_day: Str, from: Int, target: Int) -> Text {
  json.object().text("at", at(time_of_day)).int("from_id", from).int("target_id", target).finish()
}

// Adds a field to a cue or a show.
fn with_field(object: Str, name: Str, value: Str) -> Text { "\{\"{name}\":{value},{object[1..]}" }

pub fn held(cue: Str, seconds: Str) -> Text { with_field(cue, "hold_seconds", seconds) }
pub fn zoomed(object: Str, degrees: Str) -> Text { with_field(object, "min_size_degrees", degrees) }

pub fn show_json(title: Str, cues: [Text]) -> Text {
  "\{\"title\":\"{title}\",\"cues\":[{cues.join(",")}]}"
}

pub fn TestSystem.add_show(self, cues: [Text]) -> Int {
  admin().post("{@path()}/shows", show_json("Tour", cues)).int_at("id")
}

// As system 1. From body 2, body 3 is behind the sun at every odd second.
pub fn add_blinker() {
  _ = admin().post("/systems", system_json("Blinker").replace(":100}", ":10}"))
  for (name, km, period) in [("A", 100, 1_000_000_000_000), ("B", 50, 2)] {
    orbit = "\{\"parent_id\":1,\"radius_km\":{km},\"period_seconds\":{period}}"
    expect admin().post("/systems/1/bodies", body_json(name, "planet", 1, orbit)).status() == 201
  }
}

pub const write_routes = 12

// A request that works, from account 2, for each route that writes.
pub fn every_write() -> [Call; write_routes] {
  (ada, sol, empty) = (add_account("ada", "admin"), add_system(), add_system("Empty"))
  venus = body_json("Venus", "planet", 5, orbit_json(sol.sun))
  mars = "{sol.path()}/bodies/{sol.add(venus.replace("Venus", "Mars"))}"
  show = "/shows/{sol.add_show([])}"
  _ = add_account("pat", "presenter")
  [
    ada.new_request("POST", "/accounts", `{"name":"eve","role":"admin"}`),
    ada.new_request("POST", "/accounts/3/token", ""),
    ada.new_request("POST", "/systems", system_json("New")),
    ada.new_request("PUT", sol.path(), "\{\"name\":\"Home\",\"epoch\":\"{epoch}\"}"),
    ada.new_request("DELETE", empty.path(), ""),
    ada.new_request("POST", "{sol.path()}/bodies", venus),
    ada.new_request("PUT", mars, venus),
    ada.new_request("DELETE", mars, ""),
    ada.new_request("DELETE", "{mars}/family", ""),
    ada.new_request("POST", "{sol.path()}/shows", show_json("New", [])),
    ada.new_request("PUT", show, show_json("New", [])),
    ada.new_request("DELETE", show, ""),
  ]
}

pub fn every_row() -> List<List<Text?>> {
  test_db.rows("""
    select account::text from account union all select system::text from system
    union all select body::text from body union all select orbit::text from orbit
    union all select show::text from show union all select cue::text from cue order by 1
    """)
}

// ## The README's system
// It has to be the first that's added, so that its bodies have these ids.

pub const sun_id = 1
pub const earth_id = 2
pub const moon_id = 3
pub const probe_id = 4

fn add_sun_and_earth() -> TestSystem {
  center = `{"name":"Sun","radius_km":696000}`
  added =
    admin().post("/systems", "\{\"name\":\"Sol\",\"epoch\":\"{epoch}\",\"central_body\":{center}}")
  sol = TestSystem { id: added.int_at("id"), sun: added.int_at("bodies.0.id") }

  year = `{"parent_id":1,"radius_km":149600000,"period_seconds":31558150}`
  _ = sol.add(body_json("Earth", "planet", 6371, year))
  sol
}

pub fn add_readme_system() -> TestSystem {
  sol = add_sun_and_earth()
  month = `{"parent_id":2,"radius_km":363300,"period_seconds":2360592,"angle_degrees":180}`
  _ = sol.add(body_json("Moon", "moon", 1737, month))
  expect probe_id == sol.add("""
    \{"name":"Probe","kind":"spacecraft","radius_km":0.002,
    "orbit":\{"parent_id":2,"radius_km":6771,"period_seconds":5550},
    "transfers":[\{"at":"2030-01-04T00:00:00Z",
      "orbit":\{"parent_id":3,"radius_km":1837,"period_seconds":7060}}]}
    """)
  sol
}

// A time within an hour of its eclipse, which is at the epoch.
pub fn near_eclipse(time_of_day: Str) -> Text {
  if time_of_day.starts_with("23") { "2029-12-31T{time_of_day}Z" } else { at(time_of_day) }
}

// Describes each of a list of stretches, as in "23:59:08 to 00:00:52 behind Moon".
pub fn stretches_at(reply: Reply, path: Str) -> List<Text> {
  List.filled_by(reply.int_at("{path}.size"), i => {
    times = ["first", "last"].map(end => copy reply.text_at("{path}.{i}.{end}")[11..19])
    var words = times.join(" to ")
    if reply.json_at("{path}.{i}.hidden_by") != "null" {
      words += " behind {reply.text_at("{path}.{i}.hidden_by.name")}"
    }

    if reply.json_at("{path}.{i}.is_too_small") != "false" { words += " too small" }
    words
  })
}

// ## An observatory on the Earth
// This system has the README's Sun and Earth, and has to be the first too.

pub const observatory_id = 3

// It goes round the Earth in a day, starting with the Sun overhead.
pub fn daily_orbit(km: Str) -> Text {
  "\{\"parent_id\":2,\"radius_km\":{km},\"period_seconds\":86400,\"angle_degrees\":180}"
}

pub fn observatory_json(orbit_km: Str, transfers: [Text] = []) -> Text {
  """
    \{"name":"Observatory","kind":"spacecraft","radius_km":0.01,
    "orbit":{daily_orbit(orbit_km)},"transfers":[{transfers.join(",")}]}
    """
}

pub fn add_observatory_system() -> TestSystem {
  sol = add_sun_and_earth()
  expect sol.add(observatory_json("6371")) == observatory_id
  sol
}
