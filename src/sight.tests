import big { Integer }
import math { pi }
import random

fn globe(x: Int, y: Int, radius: Int) -> Globe { Globe { center: Point { x, y }, radius } }

test "direction, distance and size" {
  expect globe(3, 4, 1).distance() == 5
  expect globe(7, 0, 1).direction() == 0.0 and globe(0, -7, 1).direction() == 270.0
  expect globe(1_000_000_000_000_000_000, -1, 1).direction() == 0.0
  expect globe(0, 0, 1).direction() is none
  expect globe(0, 10, 5).apparent_size() == 60.0
  expect globe(0, 10, 10).apparent_size() == 180.0 and globe(0, 10, 11).apparent_size() == 360.0
}

test "a distance is to the nearest meter, even where a float's isn't" {
  expect globe(1, 1, 1).distance() == 1 and globe(2, 2, 1).distance() == 3
  expect globe(0, 0, 1).distance() == 0
  for step in [200_000_000_000_000_001, 200_000_000_000_000_021] {
    expect globe(3 * step, -4 * step, 1).distance() == 5 * step
  }
}

test "a direction points at the globe" (seen: Globe) {
  degrees = seen.direction() else return
  (x, y) = (F64(seen.center.x), F64(seen.center.y))
  expect 0.0 <= degrees < 360.0
  expect degrees.to_radians().cos().is_near(x / x.hypot(y), 1e-12)
  expect degrees.to_radians().sin().is_near(y / x.hypot(y), 1e-12)
}

test "the sine of half an apparent size is the radius over the distance" (seen: Globe) {
  sine = F64(seen.radius) / F64(seen.center.x).hypot(F64(seen.center.y))
  size = seen.apparent_size()
  if size == 360.0 {
    expect sine >= 1.0 - 1e-12
  } else {
    expect 0.0 < size <= 180.0
    expect ((size / 2.0).to_radians().sin() / sine).is_near(1.0, 1e-12)
  }
}

test "a disc of just the same size covers its target, but not if it's a meter out" {
  (moon, far) = (globe(400_000_000, 0, 1_750_000), 400_000_000 * 400)
  expect moon.hides(globe(far, 0, 700_000_000))
  expect not moon.hides(globe(far, 0, 700_000_001))
  expect not moon.hides(globe(far, 1, 700_000_000))
  expect not moon.hides(globe(-far, 0, 1))
}

test "a graze is exact at the largest distances" {
  // Both globes rest on the x axis.
  (radius, far) = (1_000_000_000_000_000, 500_000_000_000_000_000)
  expect globe(far, radius, radius).hides(globe(2 * far, 1, 1))
  expect not globe(far, radius, radius).hides(globe(2 * far, 0, 1))
}

test "a moon in front of its planet's rim isn't hidden, though the planet's surface is nearer" {
  expect not globe(1000, 0, 500).hides(globe(544, 254, 5))
}

test "from a low orbit, a planet hides a craft that's nearer than its center" {
  expect globe(6771, 0, 6371).hides(globe(1900, 4700, 1))
}

test "a globe hides what's buried in it, and everything from an eye that's buried in it" {
  expect globe(1000, 0, 500).hides(globe(600, 0, 5))
  expect not globe(1000, 0, 500).hides(globe(504, 0, 5))
  expect globe(10, 0, 11).hides(globe(-1000, 0, 5))
  expect not globe(1000, 0, 500).hides(globe(10, 0, 11))
}

// How far a ray from the eye goes before it hits the globe.
fn hit(globe: Globe, radians: F64) -> F64? {
  (x, y, radius) = (F64(globe.center.x), F64(globe.center.y), F64(globe.radius))
  along = x * radians.cos() + y * radians.sin()
  aside = y * radians.cos() - x * radians.sin()
  if along <= 0.0 or aside.abs() > radius { return none }
  along - (radius * radius - aside * aside).sqrt()
}

// Fans rays across the target, from just inside one edge to just inside the other.
fn stops_every_ray(front: Globe, target: Globe) -> Bool {
  (x, y) = (F64(target.center.x), F64(target.center.y))
  half = (F64(target.radius) / x.hypot(y)).asin() * (1.0 - 1e-9)
  for step in -10..=10 {
    radians = y.atan2(x) + half * F64(step) / 10.0
    to_target = hit(target, radians) else panic("the ray is aimed at it")
    if not (hit(front, radians) is some(to_front) and to_front < to_target) { return false }
  }

  true
}

fn somewhere(edit rng: random.Rng, largest: F64) -> Globe {
  (radians, distance) = (rng.float() * pi, 1e6 + rng.float() * 1e9)
  whole = [
    distance * radians.cos(),
    distance * radians.sin(),
    distance * rng.float() * largest,
  ].map(meters => meters.to_int() else panic("it's small"))
  globe(whole[0], whole[1], whole[2] + 1)
}

test "for globes that don't touch, hiding agrees with tracing rays" {
  var rng = random.new(1), hidden = 0
  for _ in 0..50_000 {
    (front, target) = (somewhere(edit rng, 0.99), somewhere(edit rng, 0.2))
    gap = F64(front.center.x - target.center.x).hypot(F64(front.center.y - target.center.y))
    if gap <= F64(front.radius + target.radius) { continue }

    expect front.hides(target) == stops_every_ray(front, target)
    if front.hides(target) { hidden += 1 }
  }

  expect hidden > 1000
}

test "products compare as big integers do, even when they tie or nearly" (
  a: Area,
  b: Area,
  c: Area,
  d: Area,
) {
  nearly = if a > 0 { a - 1 } else { a + 1 }
  for (one, other) in [(c, d), (b, a), (b, nearly)] {
    left = Integer.from_i128(a).mul(Integer.from_i128(b))
    right = Integer.from_i128(one).mul(Integer.from_i128(other))
    expect is_product_at_most(a, b, one, other) == (left.compare(right) <= 0)
  }
}
