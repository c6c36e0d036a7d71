import keys
import server/scenarios { Reply, anonymous }
import ./fixtures {
  Blinker, ReadmeSystem, TestSystem, add_account, add_blinker, add_observatory_system,
  add_readme_system, add_system, admin, at, epoch, is_refused_for, near_eclipse, stretches_at,
  with_server,
}

with scenarios, Keys, keys.KeyChecks = fixtures.server_keys()

fn TestSystem.timeline(self, from: Int, target: Int, start: Str, end: Str) -> Text {
  "{@path()}/timeline?from={from}&target={target}&start={start}&end={end}"
}

fn ReadmeSystem.eclipse(self, start: Str, end: Str, more: Str = "") -> Reply {
  admin().get(@system.timeline(@earth, @sun, near_eclipse(start), near_eclipse(end)) + more)
}

fn Blinker.watch(self, start: Str, end: Str, more: Str = "") -> Reply {
  admin().get(@system.timeline(@eye, @target, start, end) + more)
}

test "a timeline finds an eclipse to the second" {
  with_server(() => {
    sol = add_readme_system()
    found = sol.eclipse("23:00:00", "01:00:00")
    expect stretches_at(found, "stretches")
      == ["23:00:00 to 23:59:07", "23:59:08 to 00:00:52 behind Moon", "00:00:53 to 01:00:00"]
    expect not found.contains("next")
  })
}

test "a timeline only judges its steps" {
  with_server(() => {
    sol = add_readme_system()
    expect stretches_at(sol.eclipse("23:50:00", "00:10:30", "&step_seconds=60"), "stretches")
      == ["23:50:00 to 23:59:00", "00:00:00 to 00:00:00 behind Moon", "00:01:00 to 00:10:00"]
    expect stretches_at(sol.eclipse("23:58:00", "00:02:00", "&step_seconds=240"), "stretches")
      == ["23:58:00 to 00:02:00"]
    expect sol.eclipse("00:00:00", "00:00:00", "&step_seconds=60").body
      == """
        \{"from":\{"id":{sol.earth},"name":"Earth"},"target":\{"id":{sol.sun},"name":"Sun"},
        "stretches":[\{"first":"2030-01-01T00:00:00.000Z","last":"2030-01-01T00:00:00.000Z",
        "hidden_by":\{"id":{sol.moon},"name":"Moon"},"is_too_small":false}]}
        """.replace("\n", "")

    // A fraction of a second in the start is in every step.
    expect sol.eclipse("00:10:00.000001", "00:10:02").text_at("stretches.0.last")
      == at("00:10:01.000001")
  })
}

test "a timeline goes by its least size, and by a transfer from its very moment" {
  with_server(() => {
    sol = add_readme_system()
    path = sol.system.timeline(sol.moon, sol.probe, "2030-01-03T23:59:58Z", "2030-01-04T00:00:02Z")
    expect stretches_at(admin().get(path), "stretches") == ["23:59:58 to 00:00:02 too small"]
    zoomed = admin().get("{path}&min_size_degrees=0.0001")
    expect stretches_at(zoomed, "stretches")
      == ["23:59:58 to 23:59:59 too small", "00:00:00 to 00:00:02"]
  })
}

test "from the Earth's surface, the Sun sets and rises once in a day" {
  with_server(() => {
    sol = add_observatory_system()
    path = sol.system.timeline(sol.observatory, sol.sun, epoch, "2030-01-02T00:00:00Z")
    day = admin().get("{path}&step_seconds=60")
    expect day.int_at("stretches.size") == 3
    expect stretches_at(day, "stretches")
      == ["00:00:00 to 06:02:00", "06:03:00 to 18:01:00 behind Earth", "18:02:00 to 00:00:00"]
  })
}

test "a timeline stops after 1,000 stretches, and goes on from its next" {
  with_server(() => {
    blinker = add_blinker()
    page = json.decode<Page>(blinker.watch(epoch, at("00:25:00")).body)
    expect page.stretches.size == 1000 and page.next == "2030-01-01T00:16:40.000Z"
    rest = json.decode<Page>(blinker.watch(page.next else "", at("00:25:00")).body)
    expect rest.stretches.size == 501 and rest.next is none

    for second, stretch in page.stretches + rest.stretches {
      expect stretch.first == page.stretches[0].first + 1s * second
        and stretch.last == stretch.first
      expect stretch.hidden_by?.name == if second % 2 == 1 { "Sun" } else { none }
      expect not stretch.is_too_small
    }

    expect not blinker.watch(epoch, at("00:16:39")).contains("next")
    expect blinker.watch(epoch, at("00:16:40")).text_at("next") == at("00:16:40.000")
    expect stretches_at(blinker.watch(epoch, at("00:25:00"), "&step_seconds=2"), "stretches")
      == ["00:00:00 to 00:25:00"]
  })
}

data Page is Json { stretches: List<StretchReport>, next: Text? }

test "a timeline's moments, times its system's bodies, may be 10,000,000 at most" {
  with_server(() => {
    blinker = add_blinker()

    // These are 3,333,332 and 3,333,333 steps long. Only the first 1,000 stretches are worked out.
    for (step, longest, too_long) in [
      (1, "2030-02-08T13:55:32.999999Z", "2030-02-08T13:55:33Z"),
      (3, "2030-04-26T17:46:38.999999Z", "2030-04-26T17:46:39Z"),
    ] {
      expect blinker.watch(epoch, longest, "&step_seconds={step}").status() == 200
      refused = blinker.watch(epoch, too_long, "&step_seconds={step}")
      expect is_refused_for(refused, "end")
      expect refused.text_at("error").contains("allows 3333333 moments")
    }
  })
}

test "a timeline can span the whole calendar" {
  with_server(() => {
    blinker = add_blinker()
    (start, end) = ("0000-01-01T00:00:00.000Z", "9999-12-31T23:59:59.999999Z")
    path = blinker.system.timeline(blinker.eye, blinker.system.sun, start, end)
    expect admin().get("{path}&step_seconds=1000000000000").text_at("stretches.0.last") == start
    expect admin().get("{path}&step_seconds=315569519999").text_at("stretches.0.last")
      == "9999-12-31T23:59:59.000Z"
  })
}

test "a timeline needs an account, and names the field that's wrong" {
  with_server(() => {
    (sol, other) = (add_readme_system(), add_system("Other"))
    bodies = "from={sol.earth}&target={sol.sun}"
    good = sol.system.timeline(sol.earth, sol.sun, epoch, epoch)
    expect add_account("pat", "presenter").get(good).status() == 200
    expect anonymous().get(good).status() == 401
    expect admin().get("/systems/999/timeline?{bodies}&start={epoch}&end={epoch}").status() == 404

    for (wrong, field) in [
      (sol.system.timeline(other.sun, sol.sun, epoch, epoch), "from"),
      (sol.system.timeline(sol.earth, other.sun, epoch, epoch), "target"),
      (sol.system.timeline(sol.earth, sol.earth, epoch, epoch), "target"),
      (sol.system.timeline(sol.earth, sol.sun, at("00:00:00.000001"), epoch), "end"),
      (sol.system.timeline(sol.earth, sol.sun, epoch, "2030-01-29T22:26:40Z"), "end"),
      ("{sol.system.path()}/timeline?{bodies}&end={epoch}", "start"),
      ("{sol.system.path()}/timeline?{bodies}&begin={epoch}&end={epoch}", "begin"),
      ("{good}&step_seconds=0", "step_seconds"),
      ("{good}&step_seconds=1.5", "step_seconds"),
      ("{good}&step_seconds=1000000000001", "step_seconds"),
      ("{good}&min_size_degrees=360.000001", "min_size_degrees"),
    ] {
      refused = admin().get(wrong)
      expect is_refused_for(refused, field)
    }
  })
}
