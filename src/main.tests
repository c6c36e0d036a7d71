import keys
import server/access_test { Customer }
import server/scenarios
import server/test_db
import ./fixtures {
  add_account, add_system, admin, at, body_json, epoch, held, new_cue, orbit_json, show_json,
  transfer_json, with_server, zoomed,
}

with scenarios, Keys, keys.KeyChecks = fixtures.server_keys()

fn set_up_team(name: Str) -> Customer {
  (curator, author) = (add_account("{name} c", "curator"), add_account("{name} a", "presenter"))
  other = add_account("{name} o", "presenter")
  sol = add_system(name)
  mars = sol.add(body_json(name, "planet", 5, orbit_json(sol.sun)))
  clockwise = orbit_json(mars, degrees: 90, is_clockwise: true)
  transfers = ["01:00:00", "02:00:00"].map(time => transfer_json(at(time), clockwise))
  for body in [
    body_json("{name} planet", "planet", 5, orbit_json(sol.sun, degrees: 0)),
    body_json("{name} moon", "moon", 1, clockwise),
    body_json("{name} ship", "spacecraft", 1, clockwise, transfers),
  ] {
    id = curator.post("{sol.path()}/bodies", body).int_at("id")
    _ = curator.put("{sol.path()}/bodies/{id}", body)
  }

  _ = curator.get("{sol.path()}/view?from={mars}&at={epoch}")
  minute = "start={epoch}&end={at("00:01:00")}"
  _ = curator.get("{sol.path()}/timeline?from={mars}&target={sol.sun}&{minute}")

  cue = new_cue(epoch, sol.sun, mars)
  tour = show_json(name, [cue, zoomed(held(cue, "5"), "1")])
  show = author.post("{sol.path()}/shows", tour).int_at("id")
  _ = author.put("/shows/{show}", tour)

  _ = (add_system("{name} 2"), sol.add_show([]))
  for list in ["/systems", "{sol.path()}/shows"] {
    _ = author.get("{list}?after={author.get("{list}?limit=1").text_at("next")}")
  }

  _ = admin().get("/accounts?after={admin().get("/accounts?limit=1").text_at("next")}")

  Customer {
    people: [curator, author, other],
    refused: [
      (curator, "/accounts/*"),
      (author, "/accounts/*"),
      (author, "POST PUT DELETE /* except /shows/* /systems/:system_id/shows"),
    ],
    never_changes: [
      ([author], "select * from system"),
      ([author], "select * from body"),
      ([author], "select * from orbit"),
      ([other], "select * from show where id = {show}"),
      ([other], "select * from cue where show_id = {show}"),
    ],
  }
}

// This finds each route by itself, including any that's added later. Everyone with an account
// shares all systems and shows, so it's the roles that are tested.
test "no route lets a presenter change the sky, or another's show" {
  set_time_limit(5m)
  access_test.run(with_server, set_up_team, [:shared("/*")], read_rows: test_db.rows)
}
