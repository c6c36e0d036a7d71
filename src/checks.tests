import keys
import server/scenarios
import ./fixtures { add_system, admin, body_json, cue_json, orbit_json, show_json, with_server }

with scenarios, Keys, keys.KeyChecks = fixtures.server_keys()

test "a check names each cue whose target is hidden or too small, until the sky is changed" {
  with_server(() => {
    sol = add_system()
    earth = sol.add(body_json("Earth", "planet", 5, orbit_json(sol.sun)))
    moon = sol.add(body_json("Moon", "moon", 3, orbit_json(earth, km: 20, degrees: 180)))
    speck = sol.add(body_json("Speck", "planet", 1, orbit_json(sol.sun, km: 90_000, degrees: 45)))
    cues = [sol.sun, moon, speck].map(target => cue_json("00:00:00", earth, target))
    check = "/shows/{sol.add_show(cues)}/check"

    report = admin().get(check)
    expect report.json_at("passes") == "false"
    expect [0, 1, 2].map(i => report.json_at("cues.{i}.passes")) == ["false", "true", "false"]
    expect report.text_at("cues.0.from.name") == "Earth"
    expect report.text_at("cues.0.target.hidden_by.name") == "Moon"
    expect report.json_at("cues.0.target.is_too_small") == "false"
    expect report.json_at("cues.2.target.hidden_by") == "null"
    expect report.json_at("cues.2.target.is_too_small") == "true"

    // A smaller moon leaves a ring of the sun showing.
    _ = sol.replace(moon, body_json("Moon", "moon", 1, orbit_json(earth, km: 20, degrees: 180)))
    _ = sol.replace(
      speck,
      body_json("Speck", "planet", 50, orbit_json(sol.sun, km: 90_000, degrees: 45)),
    )
    expect admin().get(check).json_at("passes") == "true"
  })
}

test "each cue is checked at its own moment, against the show's own least size" {
  with_server(() => {
    sol = add_system()
    earth = sol.add(body_json("Earth", "planet", 5, orbit_json(sol.sun)))
    slower = orbit_json(sol.sun, km: 2000, degrees: 180).replace("14400", "28800")
    mars = sol.add(body_json("Mars", "planet", 5, slower))
    cues = ["00:00:00", "02:00:00"].map(time => cue_json(time, earth, mars))
    show = "/shows/{sol.add_show(cues)}"

    report = admin().get("{show}/check")
    expect report.text_at("cues.0.target.hidden_by.name") == "Sun"
    expect report.json_at("cues.1.passes") == "true"

    _ = admin()
      .put(show, show_json("Tour", cues).replace(`"title"`, `"min_size_degrees":1,"title"`))
    expect admin().get("{show}/check").json_at("cues.1.passes") == "false"
  })
}

test "a show with no cues passes" {
  with_server(() => {
    id = add_system().add_show([])
    expect admin().get("/shows/{id}/check").json_at("passes") == "true"
    expect admin().get("/shows/{id + 1}/check").status() == 404
  })
}
