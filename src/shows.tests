import keys
import tasks
import server/db { Schema }
import server/scenarios
import server/test_db
import ./database { Migrations }
import ./fixtures {
  TestCue, add_account, add_system, admin, at, body_json, epoch, held, is_conflict, is_refused_for,
  new_cue, orbit_json, show_json, with_server, with_token, zoomed,
}
import ./main

with scenarios, Keys, keys.KeyChecks = fixtures.server_keys()

test "everyone reads a show, but only its author or a curator changes it" {
  with_server(() => {
    sol = add_system()
    mars = sol.add(body_json("Mars", "planet", 5, orbit_json(sol.sun)))
    (ann, bo) = (add_account("ann", "presenter"), add_account("bo", "presenter"))
    cues = [new_cue(at("02:00:00"), mars, sol.sun), new_cue(at("01:00:00"), sol.sun, mars)]
    show = "/shows/{ann.post("{sol.path()}/shows", show_json("Tour", cues)).int_at("id")}"

    expect bo.put(show, show_json("Mine", [])).status() == 403 and bo.delete(show).status() == 403
    expect bo.get("{sol.path()}/shows").text_at("items.0.title") == "Tour"
    expect bo.get("{add_system("Other").path()}/shows").int_at("items.size") == 0
    expect bo.get(show).int_at("cues.size") == 2 and bo.get(show).int_at("cues.0.from_id") == mars

    edited = add_account("cora", "curator").put(show, show_json("Short tour", cues[1..]))
    expect edited.text_at("title") == "Short tour" and edited.int_at("author_id") == 2
    expect edited.int_at("cues.size") == 1 and edited.int_at("cues.0.target_id") == mars

    expect ann.put(show, show_json("Draft", [])).int_at("cues.size") == 0
    expect ann.delete(show).status() == 204
    expect ann.get(show).status() == 404 and ann.delete(show).status() == 404
  })
}

test "the quota of shows is for one author in one system, and doesn't stop a replacement" {
  saved: Sql = """
    insert into account (name, role, token_hash)
      values ('Ann', 'presenter', sha256('the token of an author at her quota'));
    insert into system (name, epoch) values ('Sol', '2030-01-01 00:00Z');
    insert into body (system_id, name, kind, radius_km) values (1, 'Sun', 'central', 100);
    insert into show (system_id, author_id, title, min_size_degrees)
      select 1, 2, 'Draft', 0 from generate_series(1, 1000)
    """
  test_db.run(main.main, Migrations.steps, inserts: [saved], () => {
    (ann, tour) = (with_token("ann", "the token of an author at her quota"), show_json("Tour", []))
    expect is_conflict(ann.post("/systems/1/shows", tour), "quota")
    expect ann.put("/shows/1", tour).status() == 200
    expect ann.post("{add_system("Other").path()}/shows", tour).status() == 201
    expect add_account("bo", "presenter").post("/systems/1/shows", tour).status() == 201

    expect ann.delete("/shows/1").status() == 204
    expect ann.post("/systems/1/shows", tour).status() == 201
  })
}

test "a cue needs two different bodies of the show's system" {
  with_server(() => {
    (sol, other) = (add_system(), add_system("Other"))
    show = "/shows/{sol.add_show([])}"
    for (from, target, field) in [
      (other.sun, sol.sun, "cues[0].from_id"),
      (sol.sun, other.sun, "cues[0].target_id"),
      (sol.sun, sol.sun, "cues[0].target_id"),
    ] {
      body = show_json("Tour", [new_cue(epoch, from, target)])
      expect is_refused_for(admin().post("{sol.path()}/shows", body), field)
      expect is_refused_for(admin().put(show, body), field)
    }
  })
}

test "a body can't be deleted while a cue names it" {
  with_server(() => {
    sol = add_system()
    ids = ["Mars", "Venus"].map(name => sol.add(body_json(name, "planet", 5, orbit_json(sol.sun))))
    show = sol.add_show([new_cue(epoch, ids[0], ids[1])])
    for id in ids {
      expect admin().delete("{sol.path()}/bodies/{id}").text_at("error")
        == "Show {show} has a cue that names it."
    }

    expect admin().delete("/shows/{show}").status() == 204
    expect admin().delete("{sol.path()}/bodies/{ids[0]}").status() == 204
  })
}

test "when a body is deleted just as a cue names it, one of them is refused" {
  with_server(() => {
    sol = add_system()
    mars = sol.add(body_json("Mars", "planet", 5, orbit_json(sol.sun)))
    tour = show_json("Tour", [new_cue(epoch, sol.sun, mars)])
    statuses = simulate(only: [], () => tasks.map_index(2, i => {
      if i == 0 { return admin().post("{sol.path()}/shows", tour).status() }
      admin().delete("{sol.path()}/bodies/{mars}").status()
    }))

    expect statuses == [201, 409] or statuses == [400, 204]
  })
}

test "a cue's own least size is from 0 to 360, and is only given back if it has one" {
  with_server(() => {
    sol = add_system()
    mars = sol.add(body_json("Mars", "planet", 5, orbit_json(sol.sun)))
    cue = new_cue(epoch, sol.sun, mars)
    show = "/shows/{sol.add_show([zoomed(cue, "0"), cue, zoomed(cue, "360")])}"

    saved = admin().get(show)
    expect saved.json_at("cues.0.min_size_degrees") == "0.000000"
    expect not saved.json_at("cues.1").contains("min_size_degrees")
    expect saved.json_at("cues.2.min_size_degrees") == "360.000000"
    for degrees in ["-0.000001", "360.000001"] {
      refused = admin().put(show, show_json("Tour", [cue, zoomed(cue, degrees)]))
      expect is_refused_for(refused, "cues[1].min_size_degrees")
    }
  })
}

test "a show's holds may add up to 7,200 seconds, and one that's refused changes nothing" {
  with_server(() => {
    sol = add_system()
    mars = sol.add(body_json("Mars", "planet", 5, orbit_json(sol.sun)))
    cue = new_cue(epoch, sol.sun, mars)
    show = "/shows/{sol.add_show([held(cue, "3600"), held(cue, "3600"), cue])}"
    saved = admin().get(show)
    expect [0, 1, 2].map(i => saved.int_at("cues.{i}.hold_seconds")) == [3600, 3600, 0]

    late = new_cue("9999-12-31T23:59:58Z", sol.sun, mars)
    longest = held(cue, "{Int.max_value()}")
    refusals: List<(List<TestCue>, Text)> = [
      ([held(cue, "3600"), held(cue, "3601")], "cues"),
      ([held(cue, "7201")], "cues"),
      ([held(cue, "-1")], "cues[0].hold_seconds"),
      ([held(cue, "1.5")], "cues[0].hold_seconds"),
      ([held(late, "2")], "cues[0].hold_seconds"),
      ([cue, longest, longest], "cues[1].hold_seconds"),
    ]
    for (cues, field) in refusals {
      body = show_json("Longer", cues)
      for refused in [admin().put(show, body), admin().post("{sol.path()}/shows", body)] {
        expect is_refused_for(refused, field)
      }
    }

    expect admin().get(show).body == saved.body

    last = held(new_cue("9999-12-31T23:59:58.999999Z", sol.sun, mars), "1")
    expect admin().put(show, show_json("Last", [held(late, "1"), last])).status() == 200
    expect admin().get("{show}/check").text_at("cues.1.stretches.0.last")
      == "9999-12-31T23:59:59.999999Z"
  })
}
