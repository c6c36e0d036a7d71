import ./orbit { Angle, Course, Orbit, Period, Radius }

fn circling(parent: Size, radius: Radius, period: Period, angle: Angle = 0) -> Orbit {
  Orbit { parent, radius, period, angle, since: Moment.epoch() }
}

const sun = 0
const earth = 1
const moon = 2
const probe = 3

// At the epoch there's a new moon. The probe leaves the moon for the sun 1,000 seconds later.
fn solar_system(second: Int) -> Scene {
  departure = Orbit { ..circling(sun, 1_000_000, 400, angle: 90), since: Moment.from_seconds(1000) }
  bodies = [
    Body { radius: 696_000 },
    Body { radius: 6371, course: Course { first: circling(sun, 149_600_000, 31_558_150) } },
    Body {
      radius: 1737,
      course: Course { first: circling(earth, 363_300, 2_360_592, angle: 180) },
    },
    Body {
      radius: 0.002,
      course: Course { first: circling(moon, 2000, 7000), transfers: [departure] },
    },
  ]

  Scene.of(Sky.of(bodies), Moment.from_seconds(second))
}

test "a new moon eclipses the sun, and has moved off an hour later" {
  eclipse = solar_system(0).look(earth, sun, one_arcminute)
  expect eclipse.hidden_by == moon and not eclipse.is_visible()
  expect eclipse.distance == 149_600_000_000 and eclipse.direction == 180.0
  expect eclipse.size.is_near(0.5331, 1e-4)
  expect solar_system(3600).look(earth, sun, one_arcminute).is_visible()
}

test "a probe is placed by three orbits, and after its transfer by one" {
  expect solar_system(0).globes[probe].center == Point { x: 149_238_700_000, y: 0 }
  expect solar_system(1000).globes[probe].center == Point { x: 0, y: 1_000_000_000 }
}

// Looks from a craft on this orbit at its parent, which is the central body.
fn parent_size(parent_radius: Radius, path: Orbit, at: Moment) -> F64 {
  craft = Body { radius: 0.001, course: Course { first: Orbit { ..path, parent: 0 } } }
  Scene.of(Sky.of([Body { radius: parent_radius }, craft]), at).look(1, 0, 0).size
}

test "a viewpoint on its parent's surface is outside it, and one a meter lower is inside" (
  path: Orbit,
  at: Moment,
) {
  // It's under a meter above the ground.
  meters = F64(path.radius.units)
  least = 2.0 * meters.atan2((2.0 * meters + 1.0).sqrt()).to_degrees()
  expect least <= parent_size(path.radius, path, at) <= 180.0

  if Radius.of(path.radius + 0.001) is some(larger) {
    expect parent_size(larger, path, at) == 360.0
  }
}

test "a target of just the least size can be seen" {
  scene = Scene { globes: [globe(0, 1), globe(10, 10)] }
  expect scene.look(0, 1, 180).is_visible()
  expect scene.look(0, 1, 180.000001).is_too_small
}

type Scale = Int where 1 <= it <= 200_000_000_000_000

// In whole meters, the cosine of an apparent size is a fraction. By Niven's theorem, a size under
// 360 degrees can then only be a decimal, as a least size is, if it's 60, 90, 120 or 180. No two
// whole coordinates give 120, so these are all the ties that there can be.
test "at every size that can tie with the least size, the target can be seen" (scale: Scale) {
  ties: List<(Int, Int, MinSize)> = [
    (10, 0, 60),
    (-6, 8, 60),
    (5, 5, 90),
    (1, -7, 90),
    (0, 5, 180),
    (-3, -4, 180),
  ]
  for (x, y, degrees) in ties {
    target = Globe { center: Point { x: x * scale, y: y * scale }, radius: 5 * scale }
    scene = Scene { globes: [globe(0, 1), target] }
    expect scene.look(0, 1, degrees).is_visible()
    expect scene.look(0, 1, degrees + 0.000001).is_too_small
  }
}

fn globe(x: Int, radius: Int) -> Globe { Globe { center: Point { x, y: 0 }, radius } }

test "of two bodies that hide a target, the one in front is named" {
  (eye, near, far, target) = (globe(0, 5), globe(100, 10), globe(200, 50), globe(900, 1))
  expect Scene { globes: [eye, target, near, far] }.look(0, 1, 0).hidden_by == 2
  expect Scene { globes: [eye, target, far, near] }.look(0, 1, 0).hidden_by == 3
}

test "a body that's buried in another isn't named, though its edge is nearer" {
  (eye, planet, buried, target) = (globe(0, 5), globe(1000, 500), globe(600, 50), globe(9000, 1))
  expect Scene { globes: [eye, target, planet, buried] }.look(0, 1, 0).hidden_by == 2
  expect Scene { globes: [eye, target, buried, planet] }.look(0, 1, 0).hidden_by == 3

  // This one sticks out of the planet, and its edge is between the other two's.
  hill = globe(700, 250)
  expect Scene { globes: [eye, target, buried, planet, hill] }.look(0, 1, 0).hidden_by == 4
}

test "a thousand of the widest orbits, end to end, don't overflow" {
  var bodies: List<Body> = [Body { radius: 1_000_000_000_000 }]
  for parent in 0..999 {
    course = Course { first: circling(parent, 1_000_000_000_000, 1, angle: 45) }
    bodies.push(Body { radius: 500_000_000_000, course })
  }

  scene = Scene.of(Sky.of(bodies), Moment.epoch())
  expect scene.look(0, 999, 0).hidden_by == 1 and scene.look(999, 0, 0).hidden_by == 998
  expect (scene.look(0, 999, 0).distance - 999_000_000_000_000_000).abs() < 1000
}
