import json
import keys
import tasks
import server/scenarios { Reply }
import ./fixtures {
  TestSystem, add_account, add_system, admin, at, body_json, epoch, is_conflict, new_cue,
  orbit_json, show_json, transfer_json, with_server,
}

with scenarios, Keys, keys.KeyChecks = fixtures.server_keys()

data Sol {
  system: TestSystem,
  sun: Int,
  jupiter: Int,
  io: Int,
  europa: Int,
  lander: Int,
  mars: Int,
  phobos: Int,
}

fn add_sol() -> Sol {
  system = add_system()
  jupiter = system.add(body_json("Jupiter", "planet", 1, orbit_json(system.sun)))
  io = system.add(body_json("Io", "moon", 1, orbit_json(jupiter)))
  europa = system.add(body_json("Europa", "moon", 1, orbit_json(jupiter)))
  lander = system.add(body_json("Lander", "spacecraft", 1, orbit_json(europa)))
  mars = system.add(body_json("Mars", "planet", 1, orbit_json(system.sun)))
  phobos = system.add(body_json("Phobos", "moon", 1, orbit_json(mars)))
  Sol { system, sun: system.sun, jupiter, io, europa, lander, mars, phobos }
}

fn TestSystem.family(self, id: Int) -> Text { "{@path()}/bodies/{id}/family" }
fn Sol.delete_family(self, id: Int) -> Reply { admin().delete(@system.family(id)) }

fn names_at(reply: Reply, list: Str) -> List<Text> {
  List.filled_by(reply.int_at("{list}.size"), i => reply.text_at("{list}.{i}.name"))
}

fn Sol.names(self) -> List<Text> { names_at(admin().get(@system.path()), "bodies") }
fn deleted(reply: Reply) -> List<Text> { names_at(reply, "deleted") }

test "a planet goes with its moons and their craft, and the rest stay as they were" {
  with_server(() => {
    sol = add_sol()
    before = admin().get(sol.system.path())

    reply = add_account("cora", "curator").delete(sol.system.family(sol.jupiter))
    expect reply.status() == 200
    expect reply.json_at("deleted")
      == """
        [\{"id":{sol.jupiter},"name":"Jupiter"},\{"id":{sol.io},"name":"Io"},
        \{"id":{sol.europa},"name":"Europa"},\{"id":{sol.lander},"name":"Lander"}]
        """.replace("\n", "")

    kept = [0, 5, 6].map(i => before.json_at("bodies.{i}"))
    expect admin().get(sol.system.path()).json_at("bodies") == "[{kept.join(",")}]"
    expect admin().get("{sol.system.path()}/bodies/{sol.io}").status() == 404
    expect sol.delete_family(sol.jupiter).status() == 404

    new_io = body_json("Io", "moon", 1, orbit_json(sol.mars))
    expect admin().post("{sol.system.path()}/bodies", new_io).status() == 201
  })
}

test "a body with no moons is a family of one, and a family's parent stays" {
  with_server(() => {
    sol = add_sol()
    expect deleted(sol.delete_family(sol.io)) == ["Io"]
    expect deleted(sol.delete_family(sol.europa)) == ["Europa", "Lander"]
    expect sol.names() == ["Sun", "Jupiter", "Mars", "Phobos"]
  })
}

test "a family is listed by id, even where a moon is older than what it circles" {
  with_server(() => {
    sol = add_sol()
    expect sol.system.replace(sol.io, body_json("Io", "moon", 1, orbit_json(sol.phobos))).status()
      == 200
    expect deleted(sol.delete_family(sol.mars)) == ["Io", "Mars", "Phobos"]
  })
}

// Has Lander start around Europa, and move to this parent.
fn Sol.send_lander(self, parent: Int, time: Str = "2030-01-04T00:00:00Z") {
  transfer = transfer_json(time, orbit_json(parent))
  craft = body_json("Lander", "spacecraft", 1, orbit_json(@europa), [transfer])
  expect @system.replace(@lander, craft).status() == 200
}

test "a craft goes with the family that it starts in, whether it then leaves or stays" {
  with_server(() => {
    sol = add_sol()
    sol.send_lander(each(sol.sun, sol.phobos, sol.europa))
    expect deleted(sol.delete_family(sol.europa)) == ["Europa", "Lander"]
    expect sol.names() == ["Sun", "Jupiter", "Io", "Mars", "Phobos"]
  })
}

test "a presenter, the central body, another system and a single delete are all refused" {
  with_server(() => {
    (sol, cora) = (add_sol(), add_account("cora", "curator"))
    before = admin().get(sol.system.path()).body

    expect add_account("pat", "presenter").delete(sol.system.family(sol.jupiter)).status() == 403
    expect is_conflict(cora.delete(sol.system.family(sol.sun)), "in_use")
    expect cora.delete(add_system("Other").family(sol.jupiter)).status() == 404
    expect cora.delete("/systems/99/bodies/{sol.jupiter}/family").status() == 404
    expect is_conflict(cora.delete("{sol.system.path()}/bodies/{sol.jupiter}"), "in_use")
    expect admin().get(sol.system.path()).body == before
  })
}

test "a show passes once the family that hid its target has gone" {
  with_server(() => {
    sol = add_system(sun_km: 1000)
    near = sol.add(body_json("Near", "planet", 600, orbit_json(sol.sun, km: 5000)))
    far = sol.add(body_json("Far", "planet", 10, orbit_json(sol.sun, km: 10_000)))
    _ = sol.add(body_json("Moon", "moon", 1, orbit_json(near, km: 700, degrees: 90)))
    show = "/shows/{sol.add_show([new_cue(epoch, far, sol.sun)])}"
    (saved, report) = (admin().get(show).body, admin().get("{show}/check"))
    expect report.json_at("passes") == "false"
    expect report.text_at("cues.0.target.hidden_by.name") == "Near"

    expect deleted(admin().delete(sol.family(near))) == ["Near", "Moon"]
    expect admin().get(show).body == saved
    expect admin().get("{show}/check").json_at("passes") == "true"
  })
}

test "a family stays whole while a craft from outside it ever circles one of its bodies" {
  with_server(() => {
    sol = add_sol()
    host = each(sol.mars, sol.phobos)
    sol.send_lander(host, each("0000-01-01T00:00:00Z", "9999-12-31T23:59:59Z"))
    before = admin().get(sol.system.path()).body

    refused = sol.delete_family(sol.mars)
    expect is_conflict(refused, "in_use")
    expect refused.text_at("error")
      == "Body {sol.lander} transfers to body {host}, from outside the family."
    expect admin().get(sol.system.path()).body == before

    expect deleted(sol.delete_family(sol.lander)) == ["Lander"]
    expect deleted(sol.delete_family(sol.mars)) == ["Mars", "Phobos"]
  })
}

test "a family stays whole while a cue names any of its bodies" {
  with_server(() => {
    sol = add_sol()
    (from, target) = each(
      (sol.jupiter, sol.mars),
      (sol.lander, sol.mars),
      (sol.mars, sol.lander),
      (sol.io, sol.europa),
    )
    show = sol.system.add_show([new_cue(epoch, sol.mars, sol.phobos), new_cue(epoch, from, target)])
    before = [sol.system.path(), "/shows/{show}"].map(path => admin().get(path).body)

    refused = sol.delete_family(sol.jupiter)
    expect is_conflict(refused, "in_use")
    expect refused.text_at("error") == "Show {show} has a cue that names one of the family."
    expect [sol.system.path(), "/shows/{show}"].map(path => admin().get(path).body) == before

    expect admin().delete("/shows/{show}").status() == 204
    expect sol.delete_family(sol.jupiter).status() == 200
  })
}

test "a visiting craft is blamed ahead of a show, for a body and for its family alike" {
  with_server(() => {
    sol = add_system()
    mars = sol.add(body_json("Mars", "planet", 1, orbit_json(sol.sun)))
    first_orbit = orbit_json(sol.sun, km: 2000)
    visit = transfer_json(at("01:00:00"), orbit_json(mars))
    ship = sol.add(body_json("Ship", "spacecraft", 1, first_orbit, [visit]))
    show = sol.add_show([new_cue(epoch, sol.sun, mars)])
    paths = ["{sol.path()}/bodies/{mars}", sol.family(mars)]

    for_ship = paths.map(path => admin().delete(path))
    expect for_ship.all(reply => is_conflict(reply, "in_use"))
    expect for_ship.map(reply => reply.text_at("error")) == [
      "Body {ship} circles it.",
      "Body {ship} transfers to body {mars}, from outside the family.",
    ]

    without_transfers = json.object()
      .text("name", "Ship")
      .text("kind", "spacecraft")
      .int("radius_km", 1)
      .raw("orbit", first_orbit)
      .finish()
    expect sol.replace(ship, without_transfers).int_at("transfers.size") == 0

    for_show = paths.map(path => admin().delete(path))
    expect for_show.all(reply => is_conflict(reply, "in_use"))
    expect for_show.map(reply => reply.text_at("error")) == [
      "Show {show} has a cue that names it.",
      "Show {show} has a cue that names one of the family.",
    ]
  })
}

test "a repeat under the same key gets the first reply" {
  with_server(() => {
    (sol, client) = (add_sol(), admin().with_header("idempotency-key", "k"))
    first = client.delete(sol.system.family(sol.jupiter))
    again = client.delete(sol.system.family(sol.jupiter))
    expect again.status() == 200 and again.body == first.body
  })
}

test "whatever fails, a family is deleted whole or not at all, and a retry says what went" {
  with_server(() => {
    (sol, client) = (add_sol(), admin().with_header("idempotency-key", "k"))
    before = admin().get(sol.system.path()).body

    reply = simulate(() => client.delete(sol.system.family(sol.jupiter)))
    if reply.end is :status(200) or admin().get(sol.system.path()).body != before {
      expect sol.names() == ["Sun", "Mars", "Phobos"]
    }

    expect deleted(client.delete(sol.system.family(sol.jupiter)))
      == ["Jupiter", "Io", "Europa", "Lander"]
    expect sol.names() == ["Sun", "Mars", "Phobos"]
  })
}

// Sends a request just as Jupiter's family is deleted. Returns its reply, and then the deletion's.
fn Sol.race(self, method: Str, path: Str, body: Str) -> (Reply, Reply) {
  other = admin().new_request(method, "{@system.path()}/{path}", body)
  simulate(only: [], () => tasks.all(() => other.send(), () => @delete_family(@jupiter)))
}

test "a moon that's added just as its family is deleted goes with it, or is refused" {
  with_server(() => {
    sol = add_sol()
    (added, reply) = sol.race("POST", "bodies", body_json("New", "moon", 1, orbit_json(sol.io)))
    expect added.status() == if deleted(reply).has("New") { 201 } else { 400 }
    expect sol.names() == ["Sun", "Mars", "Phobos"]
  })
}

test "a moon that's moved out just as its family is deleted stays, or is already gone" {
  with_server(() => {
    sol = add_sol()
    (moved, reply) =
      sol.race("PUT", "bodies/{sol.io}", body_json("Io", "moon", 1, orbit_json(sol.mars)))
    expect moved.status() == if deleted(reply).has("Io") { 404 } else { 200 }
    expect sol.names().has("Io") == (moved.status() == 200)
  })
}

test "when a family is deleted just as a cue or a craft comes to need it, one of them is refused" {
  with_server(() => {
    sol = add_sol()
    visit = transfer_json(at("01:00:00"), orbit_json(sol.io))
    (path, body) = each(
      ("shows", show_json("Tour", [new_cue(epoch, sol.mars, sol.io)])),
      ("bodies", body_json("Ship", "spacecraft", 1, orbit_json(sol.mars), [visit])),
    )
    (added, reply) = sol.race("POST", path, body)
    expect (added.status() == 201 and is_conflict(reply, "in_use"))
      or (added.status() == 400 and deleted(reply).size == 4)
  })
}

test "when a family and one within it are deleted at once, each body is reported once" {
  with_server(() => {
    sol = add_sol()
    (inner, outer) = sol.race("DELETE", "bodies/{sol.europa}/family", "")
    if inner.status() == 404 {
      expect deleted(outer) == ["Jupiter", "Io", "Europa", "Lander"]
    } else {
      expect deleted(inner) == ["Europa", "Lander"] and deleted(outer) == ["Jupiter", "Io"]
    }
  })
}
