import keys
import server/scenarios { Reply }
import ./fixtures {
  TestSystem, add_observatory_system, add_system, admin, at, body_json, is_refused_for, orbit_json,
  transfer_json, with_server,
}
import ./orbit

with scenarios, Keys, keys.KeyChecks = fixtures.server_keys()

fn view(system: TestSystem, from: Int, time: Str, more: Str = "") -> Reply {
  admin().get("{system.path()}/view?from={from}&at={at(time)}{more}")
}

test "the view from a planet to another planet's moon, and back" {
  with_server(() => {
    sol = add_system()
    earth = sol.add(body_json("Earth", "planet", 5, orbit_json(sol.sun, km: 3000)))
    mars = sol.add(body_json("Mars", "planet", 5, orbit_json(sol.sun, km: 3900, degrees: 90)))
    phobos = sol.add(body_json("Phobos", "moon", 1, orbit_json(mars, km: 100, degrees: 90)))

    there = view(sol, earth, "00:00:00")
    expect there.int_at("bodies.size") == 3 and there.int_at("bodies.2.body.id") == phobos
    expect there.json_at("bodies.2.distance_km") == "5000.000"
    expect there.json_at("bodies.2.direction_degrees").starts_with("126.869897")
    expect there.json_at("bodies.2.size_degrees").starts_with("0.022918")
    expect there.json_at("bodies.2.hidden_by") == "null"
    expect there.json_at("bodies.2.is_too_small") == "false"

    // It's a quarter turn later.
    back = view(sol, phobos, "01:00:00", "&min_size_degrees=0.2")
    expect back.json_at("bodies.1.distance_km") == "5000.000"
    expect back.json_at("bodies.1.direction_degrees").starts_with("36.869897")
    expect back.json_at("bodies.1.is_too_small") == "true"
    expect back.text_at("bodies.0.hidden_by.name") == "Mars"
  })
}

test "a spacecraft's chain and place change at its transfer" {
  with_server(() => {
    sol = add_system()
    mars = sol.add(body_json("Mars", "planet", 5, orbit_json(sol.sun, km: 4000)))
    arrival = transfer_json(at("01:00:00"), orbit_json(mars, km: 20, degrees: 90))
    ship = sol.add(body_json("Ship", "spacecraft", 1, orbit_json(sol.sun), [arrival]))

    chain = "{sol.path()}/bodies/{ship}/chain"
    expect admin().get("{chain}?at={at("00:59:59")}").json_at("chain")
      == `[{"id":3,"name":"Ship"},{"id":1,"name":"Sun"}]`
    expect admin().get("{chain}?at={at("01:00:00")}").json_at("chain")
      == `[{"id":3,"name":"Ship"},{"id":2,"name":"Mars"},{"id":1,"name":"Sun"}]`
    expect view(sol, sol.sun, "00:59:59").json_at("bodies.1.distance_km") == "1000.000"
    expect view(sol, sol.sun, "01:00:00").json_at("bodies.1.distance_km") == "4020.000"
  })
}

test "each transfer begins at its very moment, whatever order they're listed in" {
  with_server(() => {
    sol = add_system()
    transfers = [3, 1, 4, 2].map(hour => {
      transfer_json(at("0{hour}:00:00"), orbit_json(sol.sun, km: orbit.Kilometers(200 + hour)))
    })

    _ = sol.add(body_json("Ship", "spacecraft", 1, orbit_json(sol.sun, km: 200), transfers))
    for hour in 0..=4 {
      for time in ["0{hour}:00:00", "0{hour}:59:59.999999"] {
        expect view(sol, sol.sun, time).json_at("bodies.0.distance_km").to_float() is some(km)
          and km.is_near(F64(200 + hour), 0.002)
      }
    }
  })
}

test "a clockwise orbit is at the same place as its twin, and then opposite it" {
  with_server(() => {
    sol = add_system()
    one = sol.add(body_json("One", "planet", 5, orbit_json(sol.sun)))
    clockwise = orbit_json(sol.sun, is_clockwise: true)
    _ = sol.add(body_json("Twin", "planet", 5, clockwise))
    expect view(sol, one, "00:00:00").json_at("bodies.1.direction_degrees") == "null"
    expect view(sol, one, "01:00:00").json_at("bodies.1.direction_degrees") == "270"
  })
}

test "from a radius above it, Mars is just 60 degrees across, and so isn't too small for that" {
  with_server(() => {
    sol = add_system()
    mars = sol.add(body_json("Mars", "planet", 3390, orbit_json(sol.sun, km: 1_000_000)))
    ship = sol.add(body_json("Ship", "spacecraft", 1, orbit_json(mars, km: 6780)))
    seen = view(sol, ship, "00:00:00", "&min_size_degrees=60")
    expect seen.json_at("bodies.1.is_too_small") == "false"
    expect seen.json_at("bodies.1.size_degrees") == "60"
  })
}

test "from its surface, the Earth is about 180 degrees across, and doesn't hide the noon Sun" {
  with_server(() => {
    sol = add_observatory_system()
    seen = view(sol.system, sol.observatory, "00:00:06")
    expect seen.json_at("bodies.0.hidden_by") == "null"
    expect seen.json_at("bodies.1.size_degrees").to_float() is some(size) and 179.9 <= size <= 180.0
  })
}

test "a view needs a time, and a body of its own system" {
  with_server(() => {
    (sol, other) = (add_system(), add_system("Other"))
    expect view(sol, sol.sun, "00:00:00").int_at("bodies.size") == 0
    expect is_refused_for(view(sol, other.sun, "00:00:00"), "from")
    expect is_refused_for(admin().get("{sol.path()}/view?from={sol.sun}"), "at")
    expect admin().get("{sol.path()}/bodies/{other.sun}/chain?at={at("00:00:00")}").status() == 404
  })
}

test "a transfer may be at either end of the calendar" {
  with_server(() => {
    sol = add_system()
    (first, last) = ("0000-01-01T00:00:00.000Z", "9999-12-31T23:59:59.999999Z")
    transfers = [
      transfer_json(first, orbit_json(sol.sun, km: 200)),
      transfer_json(last, orbit_json(sol.sun, km: 300)),
    ]

    ship = sol.add(body_json("Ship", "spacecraft", 1, orbit_json(sol.sun), transfers))
    expect admin().get("{sol.path()}/bodies/{ship}").text_at("transfers.0.at") == first
    for (time, km) in [(first, "200.000"), (last, "300.000")] {
      expect admin().get("{sol.path()}/view?from={ship}&at={time}").json_at("bodies.0.distance_km")
        == km
    }
  })
}
