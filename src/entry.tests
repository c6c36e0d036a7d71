import keys
import server/scenarios { Reply }
import ./fixtures {
  add_system, admin, body_json, cue_json, epoch, orbit_json, show_json, system_json, transfer_json,
  with_server,
}

with scenarios, Keys, keys.KeyChecks = fixtures.server_keys()

// Sends the time to every route that takes one. Returns each reply, and the field that had it.
fn send_time(time: Str) -> List<(Reply, Text)> {
  sol = add_system("Sol {time}")
  ship = sol.add(body_json("Ship", "spacecraft", 1, orbit_json(sol.sun)))
  show = sol.add_show([])

  transfer = transfer_json("00:00:00", orbit_json(sol.sun)).replace(epoch, time)
  craft = body_json("Ark", "spacecraft", 1, orbit_json(sol.sun), [transfer])
  tour = show_json("Tour", [cue_json("00:00:00", sol.sun, ship).replace(epoch, time)])
  query = "at={time.percent_encode()}"
  [
    (admin().post("/systems", system_json(time).replace(epoch, time)), "epoch"),
    (admin().put(sol.path(), "\{\"name\":\"Home {time}\",\"epoch\":\"{time}\"}"), "epoch"),
    (admin().post("{sol.path()}/bodies", craft), "transfers[0].at"),
    (sol.replace(ship, craft.replace("Ark", "Ship")), "transfers[0].at"),
    (admin().post("{sol.path()}/shows", tour), "cues[0].at"),
    (admin().put("/shows/{show}", tour), "cues[0].at"),
    (admin().get("{sol.path()}/view?from={ship}&{query}"), "at"),
    (admin().get("{sol.path()}/bodies/{ship}/chain?{query}"), "at"),
  ]
}

test "every route takes the first and last times of the years 0 to 9999" {
  with_server(() => {
    for time in ["0000-01-01T00:00:00Z", "9999-12-31T23:59:59.999999Z"] {
      expect send_time(time).map(((reply, _)) => reply.status())
        == [201, 200, 201, 200, 201, 200, 200, 200]
    }
  })
}

test "every route refuses a time outside those years, and names its field" {
  with_server(() => {
    for time in [
      "-000001-12-31T23:59:59.999999Z",
      "+010000-01-01T00:00:00Z",
      "-000584-05-28T00:00:00Z",
      "+019000-01-01T00:00:00Z",
      "-004800-01-01T00:00:00Z",
      "0000-01-01T00:00:00+01:00",
      "9999-12-31T23:59:60Z",
    ] {
      for (reply, field) in send_time(time) {
        expect reply.status() == 400 and reply.text_at("field") == field
      }
    }
  })
}
