import keys
import sql
import server/db { Schema }
import server/scenarios
import server/test_db
import ./fixtures {
  TestSystem, add_system, admin, at, body_json, epoch, new_cue, orbit_json, show_json,
  system_change_json, transfer_json, with_server,
}
import ./main

with scenarios, Keys, keys.KeyChecks = fixtures.server_keys()

// Sends a statement as a faulty route or another program might. Returns the error's code if the
// database refuses it.
fn refusal(statement: Sql) -> Text? {
  with db.Pool = db.new_pool(), db.Db = test_db.of_scene() {
    _ = db.execute(db.unchecked(statement)) catch e { return e.code }
  }

  none
}

const foreign_key_violation: Str = "23503"
const unique_violation: Str = "23505"
const check_violation: Str = "23514"

// The ship leaves the sun for Mars at one o'clock, and the show looks from it at Mars. The other
// system has just its sun.
data Rows { sol: TestSystem, mars: Int, ship: Int, show: Int, other: TestSystem }

fn add_rows() -> Rows {
  sol = add_system()
  mars = sol.add(body_json("Mars", "planet", 5, orbit_json(sol.sun)))
  arrival = transfer_json(at("01:00:00"), orbit_json(mars))
  ship = sol.add(body_json("Ship", "spacecraft", 1, orbit_json(sol.sun), [arrival]))
  show = sol.add_show([new_cue(epoch, ship, mars)])
  Rows { sol, mars, ship, show, other: add_system("Other") }
}

test "the database refuses a cue that names a body that's gone, or another system's" {
  with_server(() => {
    Rows { sol, mars, ship, other, .. } = add_rows()
    expect refusal("update cue set from_id = {other.sun}") == foreign_key_violation
    expect refusal("update cue set target_id = {other.sun}") == foreign_key_violation
    expect refusal("update show set system_id = {other.id}") == foreign_key_violation
    expect refusal("update cue set target_id = from_id") == check_violation

    // With the orbits gone, only the cue holds its two bodies.
    expect refusal("delete from orbit") is none
    expect refusal("delete from body where id = {mars}") == foreign_key_violation
    expect refusal("delete from body where id = {ship}") == foreign_key_violation
    expect refusal("delete from body where id = {sol.sun}") is none
  })
}

test "the database refuses a second center, two parents at once, or a parent that isn't there" {
  with_server(() => {
    Rows { sol, mars, ship, other, .. } = add_rows()
    expect refusal("update body set kind = 'central' where id = {mars}") == unique_violation
    expect refusal("update orbit set starts_at = null") == unique_violation
    expect refusal("update orbit set starts_at = now() where body_id = {ship}") == unique_violation
    expect refusal("update orbit set parent_id = {other.sun}") == foreign_key_violation
    expect refusal("update orbit set body_id = {other.sun} where body_id = {mars}")
      == foreign_key_violation
    expect refusal("delete from body where id = {sol.sun}") == foreign_key_violation
  })
}

test "the database refuses a time outside the years 0 to 9999" {
  with_server(() => {
    _ = add_rows()
    for time in ["0002-12-31 23:59:59.999999Z BC", "10000-01-01 00:00Z"] {
      expect refusal("update system set epoch = {time}::text::timestamptz") == check_violation
      expect refusal("update cue set at = {time}::text::timestamptz") == check_violation
      expect refusal(
        "update orbit set starts_at = {time}::text::timestamptz where starts_at is not null"
      ) == check_violation
    }
  })
}

test "the database refuses a hold or a zoom that's out of range" {
  with_server(() => {
    _ = add_rows()
    expect refusal("update cue set hold_seconds = -1") == check_violation
    expect refusal("update cue set hold_seconds = 7201") == check_violation
    expect refusal("update cue set at = '9999-12-31 23:59:58Z', hold_seconds = 2")
      == check_violation
    expect refusal("update cue set min_size_degrees = -0.000001") == check_violation
    expect refusal("update cue set min_size_degrees = 360.000001") == check_violation
  })
}

// The migrations of the first release.
const first_steps = 7

test "times that an earlier build saved outside the years 0 to 9999 can be read and replaced" {
  saved: Sql = """
    insert into system (name, epoch) values ('Sol', '19000-01-01 00:00Z');
    insert into body (system_id, name, kind, radius_km)
      values (1, 'Sun', 'central', 100), (1, 'Ship', 'spacecraft', 1);
    insert into orbit values
      (1, 2, null, 1, 1000, 60, 0, false), (1, 2, '19000-01-01 00:00Z', 1, 1000, 60, 0, false);
    insert into show (system_id, author_id, title, min_size_degrees) values (1, 1, 'Thales', 0);
    insert into cue values (1, 1, 0, '0585-05-28 00:00Z BC', 2, 1)
    """
  test_db.run(main.main, Migrations.steps[..first_steps], inserts: [saved], () => {
    expect admin().get("/shows/1/check").text_at("cues.0.at") == "-000584-05-28T00:00:00.000Z"
    expect admin().put("/shows/1", show_json("Tour", [new_cue(epoch, 2, 1)])).status() == 200
    expect admin().put("/systems/1", system_change_json("Sol")).status() == 200
  })
}

test "a show that was saved before there were holds and zooms has none, and keeps its verdicts" {
  saved: Sql = """
    insert into system (name, epoch) values ('Sol', '2030-01-01 00:00Z');
    insert into body (system_id, name, kind, radius_km)
      values (1, 'Sun', 'central', 100), (1, 'Ship', 'spacecraft', 1);
    insert into orbit values (1, 2, null, 1, 1000, 60, 0, false);
    insert into show (system_id, author_id, title, min_size_degrees) values (1, 1, 'Tour', 1);
    insert into cue values
      (1, 1, 0, '2030-01-01 00:00Z', 1, 2), (1, 1, 1, '19000-01-01 00:00Z', 2, 1)
    """
  test_db.run(main.main, Migrations.steps[..first_steps], inserts: [saved], () => {
    expect admin().get("/shows/1").json_at("cues.0")
      == `{"at":"2030-01-01T00:00:00.000Z","from_id":1,"target_id":2,"hold_seconds":0}`

    report = admin().get("/shows/1/check")
    expect [0, 1].map(i => report.json_at("cues.{i}.passes")) == ["false", "true"]
    expect report.text_at("cues.1.stretches.0.last") == "+019000-01-01T00:00:00.000Z"
  })
}

test "a loop that another program saved stops other changes, and a curator can mend it" {
  with_server(() => {
    Rows { sol, mars, ship, show, .. } = add_rows()
    expect refusal("update orbit set parent_id = {ship} where body_id = {mars}") is none

    venus = body_json("Venus", "planet", 5, orbit_json(sol.sun))
    expect admin().post("{sol.path()}/bodies", venus).text_at("error")
      == "Body {mars} would be in a loop of parents at 2030-01-01T01:00:00.000Z."
    expect sol.replace(mars, venus).status() == 200
    expect admin().get("/shows/{show}/check").status() == 200
  })
}
