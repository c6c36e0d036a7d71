import keys
import server/scenarios { Reply }
import ./fixtures {
  ObservatorySystem, add_blinker, add_observatory_system, add_readme_system, add_system, admin, at,
  body_json, daily_orbit, epoch, held, near_eclipse, new_cue, observatory_json, orbit_json,
  show_json, stretches_at, transfer_json, with_server, zoomed,
}

with scenarios, Keys, keys.KeyChecks = fixtures.server_keys()

test "a check names each cue whose target is hidden or too small, until the sky is changed" {
  with_server(() => {
    sol = add_system()
    earth = sol.add(body_json("Earth", "planet", 5, orbit_json(sol.sun)))
    moon = sol.add(body_json("Moon", "moon", 3, orbit_json(earth, km: 20, degrees: 180)))
    speck = sol.add(body_json("Speck", "planet", 1, orbit_json(sol.sun, km: 90_000, degrees: 45)))
    cues = [sol.sun, moon, speck].map(target => new_cue(epoch, earth, target))
    check = "/shows/{sol.add_show(cues)}/check"

    report = admin().get(check)
    expect report.json_at("passes") == "false"
    expect [0, 1, 2].map(i => report.json_at("cues.{i}.passes")) == ["false", "true", "false"]
    expect report.text_at("cues.0.from.name") == "Earth"
    expect report.text_at("cues.0.target.hidden_by.name") == "Moon"
    expect report.json_at("cues.0.target.is_too_small") == "false"
    expect report.json_at("cues.2.target.hidden_by") == "null"
    expect report.json_at("cues.2.target.is_too_small") == "true"

    // A smaller moon leaves a ring of the sun showing.
    _ = sol.replace(moon, body_json("Moon", "moon", 1, orbit_json(earth, km: 20, degrees: 180)))
    _ = sol.replace(
      speck,
      body_json("Speck", "planet", 50, orbit_json(sol.sun, km: 90_000, degrees: 45)),
    )
    expect admin().get(check).json_at("passes") == "true"
  })
}

test "each cue is checked at its own moment, against the show's own least size" {
  with_server(() => {
    sol = add_system()
    earth = sol.add(body_json("Earth", "planet", 5, orbit_json(sol.sun)))
    slower = orbit_json(sol.sun, km: 2000, degrees: 180, seconds: 28_800)
    mars = sol.add(body_json("Mars", "planet", 5, slower))
    cues = ["00:00:00", "02:00:00"].map(time => new_cue(at(time), earth, mars))
    show = "/shows/{sol.add_show(cues)}"

    report = admin().get("{show}/check")
    expect report.text_at("cues.0.target.hidden_by.name") == "Sun"
    expect report.json_at("cues.1.passes") == "true"

    _ = admin().put(show, show_json("Tour", cues, min_size: "1"))
    expect admin().get("{show}/check").json_at("cues.1.passes") == "false"
  })
}

test "a target that two bodies only cover together isn't hidden" {
  with_server(() => {
    sol = add_system()
    a = sol.add(body_json("A", "planet", 300, orbit_json(sol.sun, km: 5000, degrees: 3)))
    _ = sol.add(body_json("B", "planet", 300, orbit_json(sol.sun, km: 5000, degrees: 357)))
    target = sol.add(body_json("T", "planet", 100, orbit_json(sol.sun, km: 10_000)))
    check = "/shows/{sol.add_show([new_cue(epoch, sol.sun, target)])}/check"
    expect admin().get(check).json_at("passes") == "true"

    _ = sol.replace(a, body_json("A", "planet", 300, orbit_json(sol.sun, km: 5000, degrees: 2)))
    report = admin().get(check)
    expect report.json_at("passes") == "false"
    expect report.text_at("cues.0.target.hidden_by.name") == "A"
  })
}

test "a show with no cues passes" {
  with_server(() => {
    id = add_system().add_show([])
    expect admin().get("/shows/{id}/check").json_at("passes") == "true"
    expect admin().get("/shows/{id + 1}/check").status() == 404
  })
}

fn passes(report: Reply) -> List<Bool> {
  List.filled_by(report.int_at("cues.size"), i => report.json_at("cues.{i}.passes") == "true")
}

test "a cue's own least size replaces the show's, and never uncovers a hidden target" {
  with_server(() => {
    sol = add_readme_system()
    probe = new_cue("2030-01-05T00:00:00Z", sol.moon, sol.probe)
    eclipse = new_cue(epoch, sol.earth, sol.sun)
    cues = [zoomed(probe, "0.0001"), probe, zoomed(eclipse, "0"), zoomed(probe, "0.001")]
    show = "/shows/{sol.system.add_show(cues)}"

    report = admin().get("{show}/check")
    expect passes(report) == [true, false, false, false]
    expect [0, 1, 2, 3].map(i => report.json_at("cues.{i}.target.is_too_small"))
      == ["false", "true", "false", "true"]
    expect report.text_at("cues.2.target.hidden_by.name") == "Moon"

    _ = admin().put(show, show_json("Tour", cues, min_size: "0.0001"))
    expect passes(admin().get("{show}/check")) == [true, true, false, false]
  })
}

test "a held cue fails if its target is hidden at any second, even between two clear ends" {
  with_server(() => {
    sol = add_readme_system()
    cue = new_cue(near_eclipse("23:50:00"), sol.earth, sol.sun)
    cues = [held(cue, "547"), held(cue, "548"), held(cue, "1200"), cue]
    report = admin().get("/shows/{sol.system.add_show(cues)}/check")

    expect passes(report) == [true, false, false, true] and report.json_at("passes") == "false"
    expect stretches_at(report, "cues.0.stretches") == ["23:50:00 to 23:59:07"]
    expect stretches_at(report, "cues.1.stretches")
      == ["23:50:00 to 23:59:07", "23:59:08 to 23:59:08 behind Moon"]
    expect stretches_at(report, "cues.2.stretches")
      == ["23:50:00 to 23:59:07", "23:59:08 to 00:00:52 behind Moon", "00:00:53 to 00:10:00"]
    expect stretches_at(report, "cues.3.stretches") == ["23:50:00 to 23:50:00"]

    // Each target is as it is at the start.
    expect report.json_at("cues.3.target.hidden_by") == "null"
    for i in 0..3 {
      expect report.json_at("cues.{i}.target") == report.json_at("cues.3.target")
    }
  })
}

test "a zoom lasts throughout a hold, and a transfer counts from its very moment" {
  with_server(() => {
    sol = add_readme_system()
    cue = zoomed(held(new_cue("2030-01-03T23:59:58Z", sol.moon, sol.probe), "4"), "0.0001")
    report = admin().get("/shows/{sol.system.add_show([cue])}/check")
    expect passes(report) == [false]
    expect stretches_at(report, "cues.0.stretches")
      == ["23:59:58 to 23:59:59 too small", "00:00:00 to 00:00:02"]
  })
}

test "a cue's stretches are never cut short" {
  with_server(() => {
    blinker = add_blinker()
    show = blinker.system.add_show([held(new_cue(epoch, blinker.eye, blinker.target), "7200")])
    report = admin().get("/shows/{show}/check")
    expect report.int_at("cues.0.stretches.size") == 7201
    expect report.text_at("cues.0.stretches.7200.first") == "2030-01-01T02:00:00.000Z"
  })
}

fn add_noon_show(sol: ObservatorySystem) -> Text {
  "/shows/{sol.system.add_show([held(new_cue(epoch, sol.observatory, sol.sun), "7200")])}"
}

test "from the Earth's surface, the noon Sun stays clear" {
  with_server(() => {
    report = admin().get("{add_noon_show(add_observatory_system())}/check")
    expect report.int_at("cues.0.stretches.size") == 1 and report.json_at("passes") == "true"
  })
}

test "from a meter under the surface, the Earth hides the Sun until a transfer up to it" {
  with_server(() => {
    sol = add_observatory_system()
    check = "{add_noon_show(sol)}/check"

    buried = daily_orbit(sol.earth, km: 6370.999)
    expect sol.system.replace(sol.observatory, observatory_json(buried)).status() == 200
    report = admin().get(check)
    expect report.json_at("passes") == "false"
    expect stretches_at(report, "cues.0.stretches") == ["00:00:00 to 02:00:00 behind Earth"]
    view = admin().get("{sol.system.path()}/view?from={sol.observatory}&at={at("00:00:06")}")
    expect view.json_at("bodies.1.size_degrees") == "360"

    ascent = transfer_json(at("00:01:00"), daily_orbit(sol.earth, km: 6371))
    expect sol.system.replace(sol.observatory, observatory_json(buried, [ascent])).status() == 200
    expect stretches_at(admin().get(check), "cues.0.stretches")
      == ["00:00:00 to 00:00:59 behind Earth", "00:01:00 to 02:00:00"]
  })
}
