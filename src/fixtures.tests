// What the tests of the routes share. They run the real server beside an empty database, on a
// simulated network and clock.
import json
import keys { FakeKeys }
import server/db { Schema }
import server/scenarios { Call, Reply, TestClient, as_user }
import server/test_db
import ./database
import ./main
import ./orbit { Kilometers }

const admin_token: Str = "the admin's token for tests"

// The test database accepts any client, so its password is empty.
pub fn server_keys() -> FakeKeys {
  FakeKeys.with_keys([("DATABASE_URL", "".bytes), ("ADMIN_TOKEN", admin_token.bytes)])
}

pub fn with_server(scene: fn()) { test_db.run(main.main, database.Migrations.steps, scene) }

pub fn with_token(name: Str, token: Str) -> TestClient {
  as_user(name).with_header("authorization", "Bearer {token}")
}

pub fn admin() -> TestClient { with_token("admin", admin_token) }

pub fn add_account(name: Str, role: Str) -> TestClient {
  id = admin().post("/accounts", account_json(name, role)).int_at("id")
  with_token(name, admin().post("/accounts/{id}/token", "").text_at("token"))
}

// ## Requests' bodies
// A `time` is a whole timestamp, such as `epoch` or `at("01:00:00")`.

pub const epoch: Str = "2030-01-01T00:00:00Z"

// A time on the epoch's day, such as "00:05:00".
pub fn at(time_of_day: Str) -> Text { "2030-01-01T{time_of_day}Z" }

pub fn account_json(name: Str, role: Str) -> Text {
  json.object().text("name", name).text("role", role).finish()
}

pub fn system_json(name: Str, time: Str = epoch, sun_name: Str = "Sun", sun_km: Int = 100) -> Text {
  json.object()
    .text("name", name)
    .text("epoch", time)
    .object("central_body", json.object().text("name", sun_name).int("radius_km", sun_km))
    .finish()
}

pub fn system_change_json(name: Str, time: Str = epoch) -> Text {
  json.object().text("name", name).text("epoch", time).finish()
}

// An angle or a direction that isn't given is left to the server's default.
pub fn orbit_json(
  parent: Int,
  km: Kilometers = 1000,
  degrees: Int? = none,
  seconds: Int = 14_400,
  is_clockwise: Bool = false,
) -> Text {
  var fields = json.object()
    .int("parent_id", parent)
    .raw("radius_km", km.text().without_trailing_zeros())
    .int("period_seconds", seconds)
  if degrees is some(angle) { fields = fields.int("angle_degrees", angle) }
  if is_clockwise { fields = fields.bool("is_clockwise", true) }
  fields.finish()
}

pub fn transfer_json(time: Str, orbit: Str) -> Text {
  json.object().text("at", time).raw("orbit", orbit).finish()
}

pub fn body_json(name: Str, kind: Str, km: Kilometers, orbit: Str, transfers: [Text] = []) -> Text {
  json.object()
    .text("name", name)
    .text("kind", kind)
    .raw("radius_km", km.text().without_trailing_zeros())
    .raw("orbit", orbit)
    .raw_list("transfers", transfers)
    .finish()
}

// Its hold and its zoom are numbers as they're sent, so that a test can send a bad one.
pub data TestCue { time: Text, from: Int, target: Int, hold: Text? = none, zoom: Text? = none }

pub fn new_cue(time: Str, from: Int, target: Int) -> TestCue { TestCue { time, from, target } }
pub fn held(cue: TestCue, seconds: Str) -> TestCue { TestCue { ..cue, hold: seconds } }
pub fn zoomed(cue: TestCue, degrees: Str) -> TestCue { TestCue { ..cue, zoom: degrees } }

fn cue_json(cue: TestCue) -> Text {
  var fields =
    json.object().text("at", cue.time).int("from_id", cue.from).int("target_id", cue.target)
  if cue.hold is some(seconds) { fields = fields.raw("hold_seconds", seconds) }
  if cue.zoom is some(degrees) { fields = fields.raw("min_size_degrees", degrees) }
  fields.finish()
}

pub fn show_json(title: Str, cues: [TestCue], min_size: Str? = none) -> Text {
  var fields = json.object().text("title", title).raw_list("cues", cues.map(cue_json))
  if min_size is some(degrees) { fields = fields.raw("min_size_degrees", degrees) }
  fields.finish()
}

// ## Systems

pub data TestSystem { id: Int, sun: Int }

pub fn add_system(name: Str = "Sol", sun_km: Int = 100) -> TestSystem {
  added = admin().post("/systems", system_json(name, sun_km: sun_km))
  TestSystem { id: added.int_at("id"), sun: added.int_at("bodies.0.id") }
}

pub fn TestSystem.path(self) -> Text { "/systems/{@id}" }

pub fn TestSystem.add(self, body: Str) -> Int {
  admin().post("{@path()}/bodies", body).int_at("id")
}

pub fn TestSystem.replace(self, id: Int, body: Str) -> Reply {
  admin().put("{@path()}/bodies/{id}", body)
}

pub fn TestSystem.add_show(self, cues: [TestCue]) -> Int {
  admin().post("{@path()}/shows", show_json("Tour", cues)).int_at("id")
}

// ## Sample systems

// From the eye, the target is behind the sun at every odd second.
pub data Blinker { system: TestSystem, eye: Int, target: Int }

pub fn add_blinker() -> Blinker {
  system = add_system("Blinker", sun_km: 10)
  still = orbit_json(system.sun, km: 100, seconds: 1_000_000_000_000)
  eye = system.add(body_json("A", "planet", 1, still))
  target = system.add(body_json("B", "planet", 1, orbit_json(system.sun, km: 50, seconds: 2)))
  Blinker { system, eye, target }
}

fn add_sun_and_earth(name: Str) -> (TestSystem, Int) {
  system = add_system(name, sun_km: 696_000)
  year = orbit_json(system.sun, km: 149_600_000, seconds: 31_558_150)
  (system, system.add(body_json("Earth", "planet", 6371, year)))
}

pub data ReadmeSystem { system: TestSystem, sun: Int, earth: Int, moon: Int, probe: Int }

pub fn add_readme_system() -> ReadmeSystem {
  (system, earth) = add_sun_and_earth("Eclipse")
  month = orbit_json(earth, km: 363_300, degrees: 180, seconds: 2_360_592)
  moon = system.add(body_json("Moon", "moon", 1737, month))

  parking = orbit_json(earth, km: 6771, seconds: 5550)
  arrival = transfer_json("2030-01-04T00:00:00Z", orbit_json(moon, km: 1837, seconds: 7060))
  probe = system.add(body_json("Probe", "spacecraft", 0.002, parking, [arrival]))
  ReadmeSystem { system, sun: system.sun, earth, moon, probe }
}

// A time within an hour of its eclipse, which is at the epoch.
pub fn near_eclipse(time_of_day: Str) -> Text {
  if time_of_day.starts_with("23") { "2029-12-31T{time_of_day}Z" } else { at(time_of_day) }
}

// The README's Sun and Earth, with an observatory on the Earth's surface.
pub data ObservatorySystem { system: TestSystem, sun: Int, earth: Int, observatory: Int }

pub fn add_observatory_system() -> ObservatorySystem {
  (system, earth) = add_sun_and_earth("Observatory")
  observatory = system.add(observatory_json(daily_orbit(earth, km: 6371)))
  ObservatorySystem { system, sun: system.sun, earth, observatory }
}

// It goes round the Earth in a day, starting with the Sun overhead.
pub fn daily_orbit(earth: Int, km: Kilometers) -> Text {
  orbit_json(earth, km, degrees: 180, seconds: 86_400)
}

pub fn observatory_json(orbit: Str, transfers: [Text] = []) -> Text {
  body_json("Observatory", "spacecraft", 0.01, orbit, transfers)
}

// ## Every write

pub const write_routes = 12

// A request that works, from account 2, for each route that writes.
pub fn every_write() -> [Call; write_routes] {
  (ada, sol, empty) = (add_account("ada", "admin"), add_system(), add_system("Empty"))
  venus = body_json("Venus", "planet", 5, orbit_json(sol.sun))
  mars = "{sol.path()}/bodies/{sol.add(body_json("Mars", "planet", 5, orbit_json(sol.sun)))}"
  show = "/shows/{sol.add_show([])}"
  _ = add_account("pat", "presenter")
  [
    ada.new_request("POST", "/accounts", account_json("eve", "admin")),
    ada.new_request("POST", "/accounts/3/token", ""),
    ada.new_request("POST", "/systems", system_json("New")),
    ada.new_request("PUT", sol.path(), system_change_json("Home")),
    ada.new_request("DELETE", empty.path(), ""),
    ada.new_request("POST", "{sol.path()}/bodies", venus),
    ada.new_request("PUT", mars, venus),
    ada.new_request("DELETE", mars, ""),
    ada.new_request("DELETE", "{mars}/family", ""),
    ada.new_request("POST", "{sol.path()}/shows", show_json("New", [])),
    ada.new_request("PUT", show, show_json("New", [])),
    ada.new_request("DELETE", show, ""),
  ]
}

pub fn every_row() -> List<List<Text?>> {
  test_db.rows("""
    select account::text from account union all select system::text from system
    union all select body::text from body union all select orbit::text from orbit
    union all select show::text from show union all select cue::text from cue order by 1
    """)
}

// ## Replies

pub fn is_refused_for(reply: Reply, field: Str) -> Bool {
  reply.status() == 400 and reply.text_at("field") == field
}

pub fn is_conflict(reply: Reply, code: Str) -> Bool {
  reply.status() == 409 and reply.text_at("code") == code
}

// Describes each of a list of stretches, as in "23:59:08 to 00:00:52 behind Moon".
pub fn stretches_at(reply: Reply, path: Str) -> List<Text> {
  List.filled_by(reply.int_at("{path}.size"), i => {
    times = ["first", "last"].map(end => copy reply.text_at("{path}.{i}.{end}")[11..19])
    var words = times.join(" to ")
    if reply.json_at("{path}.{i}.hidden_by") != "null" {
      words += " behind {reply.text_at("{path}.{i}.hidden_by.name")}"
    }

    if reply.json_at("{path}.{i}.is_too_small") != "false" { words += " too small" }
    words
  })
}
