fn second(n: Int) -> Moment { Moment.from_seconds(n) }

// One kilometer across to its parent, and 400 seconds around.
fn small(parent: Size = 0, since: Int = 0) -> Orbit {
  Orbit { parent, radius: 1, period: 400, angle: 0, since: second(since) }
}

test "a body goes counterclockwise, both after and before its start" {
  expect small().offset_at(second(0)) == Point { x: 1000, y: 0 }
  expect small().offset_at(second(50)) == Point { x: 707, y: 707 }
  expect small().offset_at(second(100)) == Point { x: 0, y: 1000 }
  expect small().offset_at(second(-100)) == Point { x: 0, y: -1000 }
}

test "a clockwise orbit starts at its angle, and turns the other way" {
  orbit = Orbit { ..small(since: 30), angle: 90, is_clockwise: true }
  expect orbit.offset_at(second(30)) == Point { x: 0, y: 1000 }
  expect orbit.offset_at(second(130)) == Point { x: 1000, y: 0 }
}

test "a wide, fast orbit hasn't drifted after 8,000 years" {
  orbit = Orbit { ..small(), radius: 1_000_000_000_000, period: 1 }
  expect orbit.offset_at(second(250_000_000_000)) == Point { x: 1_000_000_000_000_000, y: 0 }
}

test "a body stays on its circle, to within rounding" (orbit: Orbit, at: Moment) {
  offset = orbit.offset_at(at)
  expect (F64(offset.x).hypot(F64(offset.y)) - F64(orbit.radius.units)).abs() <= 1.0
}

test "a body that's lifted out of its parent moves by a meter at most" (orbit: Orbit, at: Moment) {
  lift = orbit.offset_above(orbit.radius.units, at).minus(orbit.offset_at(at))
  expect lift.x.abs() + lift.y.abs() <= 1
}

test "a transfer begins at its very moment" {
  course = Course { first: small(1), transfers: [small(2, since: -10), small(3, since: 20)] }
  expect course.orbit_at(second(-10) - 1us).parent == 1
  expect course.orbit_at(second(-10)).parent == 2
  expect course.orbit_at(second(20) - 1us).parent == 2
  expect course.orbit_at(second(20)).parent == 3
}
