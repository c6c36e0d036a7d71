import keys
import server/scenarios { Reply }
import ../fixtures {
  account_json, add_system, admin, body_json, is_refused_for, new_cue, orbit_json, show_json,
  system_change_json, system_json, transfer_json, with_server,
}

with scenarios, Keys, keys.KeyChecks = fixtures.server_keys()

const first_time: Str = "0000-01-01T00:00:00Z"
const last_time: Str = "9999-12-31T23:59:59.999999Z"

// Sends the time to every route that takes one. Returns each reply, and the field that had it.
fn send_time(time: Str) -> List<(Reply, Text)> {
  sol = add_system("Sol {time}")
  ship = sol.add(body_json("Ship", "spacecraft", 1, orbit_json(sol.sun)))
  show = sol.add_show([])

  transfer = transfer_json(time, orbit_json(sol.sun))
  new_craft = body_json("Ark", "spacecraft", 1, orbit_json(sol.sun), [transfer])
  changed_ship = body_json("Ship", "spacecraft", 1, orbit_json(sol.sun), [transfer])
  tour = show_json("Tour", [new_cue(time, sol.sun, ship)])
  query = "at={time.percent_encode()}"
  timeline = "{sol.path()}/timeline?from={ship}&target={sol.sun}&step_seconds=1000000000000"
  [
    (admin().post("/systems", system_json("New {time}", time)), "epoch"),
    (admin().put(sol.path(), system_change_json("Home {time}", time)), "epoch"),
    (admin().post("{sol.path()}/bodies", new_craft), "transfers[0].at"),
    (sol.replace(ship, changed_ship), "transfers[0].at"),
    (admin().post("{sol.path()}/shows", tour), "cues[0].at"),
    (admin().put("/shows/{show}", tour), "cues[0].at"),
    (admin().get("{sol.path()}/view?from={ship}&{query}"), "at"),
    (admin().get("{sol.path()}/bodies/{ship}/chain?{query}"), "at"),
    (admin().get("{timeline}&start={time.percent_encode()}&end={last_time}"), "start"),
    (admin().get("{timeline}&start={first_time}&end={time.percent_encode()}"), "end"),
  ]
}

test "every route takes the first and last times of the years 0 to 9999" {
  with_server(() => {
    for time in [first_time, last_time] {
      expect send_time(time).map(((reply, _)) => reply.status())
        == [201, 200, 201, 200, 201, 200, 200, 200, 200, 200]
    }
  })
}

test "every route refuses a time outside those years, and names its field" {
  with_server(() => {
    for time in [
      "-000001-12-31T23:59:59.999999Z",
      "+010000-01-01T00:00:00Z",
      "-000584-05-28T00:00:00Z",
      "+019000-01-01T00:00:00Z",
      "-004800-01-01T00:00:00Z",
      "0000-01-01T00:00:00+01:00",
      "9999-12-31T23:59:60Z",
    ] {
      for (reply, field) in send_time(time) { expect is_refused_for(reply, field) }
    }
  })
}

test "every route refuses a name that's empty, too long or has a NUL, and names its field" {
  with_server(() => {
    sol = add_system()
    orbit = orbit_json(sol.sun)
    (mars, show) = (sol.add(body_json("Mars", "planet", 5, orbit)), sol.add_show([]))
    for name in ["", "é".repeat(101), "a\0b"] {
      for (reply, field) in [
        (admin().post("/accounts", account_json(name, "admin")), "name"),
        (admin().post("/systems", system_json(name)), "name"),
        (admin().post("/systems", system_json("New", sun_name: name)), "central_body.name"),
        (admin().put(sol.path(), system_change_json(name)), "name"),
        (admin().post("{sol.path()}/bodies", body_json(name, "planet", 5, orbit)), "name"),
        (sol.replace(mars, body_json(name, "planet", 5, orbit)), "name"),
        (admin().post("{sol.path()}/shows", show_json(name, [])), "title"),
        (admin().put("/shows/{show}", show_json(name, [])), "title"),
      ] {
        expect is_refused_for(reply, field)
      }
    }

    expect sol.replace(mars, body_json("é".repeat(100), "planet", 5, orbit)).status() == 200
  })
}
