import ./orbit { Orbit }

fn second(n: Int) -> Moment { Moment.from_seconds(n) }

fn around(parent: Size, since: Int = 0) -> Orbit {
  Orbit { parent, radius: 10, period: 400, angle: 0, since: second(since) }
}

const star = Body { radius: 1 }

fn orbiting(parent: Size, transfers: [Orbit] = []) -> Body {
  Body { radius: 1, course: Course { first: around(parent), transfers } }
}

test "a probe's chain follows its mother ship from planet to planet" {
  ship = orbiting(1, [around(2, since: 50)])
  sky = Sky.of([star, orbiting(0), orbiting(0), ship, orbiting(3)])
  expect sky.chain(4, second(49)) == [4, 3, 1, 0]
  expect sky.chain(4, second(50)) == [4, 3, 2, 0]
  expect sky.chain(0, second(50)) == [0]
}

test "two craft may trade places at one moment, but not overlap by a second" {
  other = orbiting(0, [around(1, since: 50)])
  expect Sky.of([star, orbiting(2, [around(0, since: 50)]), other]) succeeds
  expect Sky.of([star, orbiting(2, [around(0, since: 51)]), other]) fails Adrift {
    body: 1,
    at: second(50),
  }
}

test "a loop is refused even if it ends before the epoch" {
  expect Sky.of([star, orbiting(1, [around(0, since: -50)])]) fails Adrift {
    body: 1,
    at: beginning_of_time,
  }
}
