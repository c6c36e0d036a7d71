// Where every body is at one moment, and what can be seen from each.
import ./chains { center }
import ./orbit { Degrees, Point }
import ./sight { Globe }
import ./sky { Body, Sky }

// A globe for each of the sky's bodies, measured from the central one.
pub type Scene { pub readonly globes: List<Globe> }
  where globes.all(globe => globe.center.is_within(1 << 60))

pub fn Scene.of(sky: Sky, at: Moment) -> Scene {
  claim result.globes.size == sky.bodies.size
  claim every i, body in sky.bodies { result.globes[i].radius == body.radius.units }
  claim result.globes[center].center == Point { x: 0, y: 0 }
  claim every body in 1..sky.bodies.size { is_on_orbit(sky.bodies, result.globes, body, at) }
  claim every body in 1..sky.bodies.size { stays_above_ground(sky.bodies, result.globes, body, at) }

  order = sky.outward_order(at)
  var globes =
    sky.bodies.map(body => Globe { center: Point { x: 0, y: 0 }, radius: body.radius.units })
  for done, body in order {
    invariant every placed in order[..done] { is_on_orbit(sky.bodies, globes, placed, at) }
    invariant every placed in order[..done] { stays_above_ground(sky.bodies, globes, placed, at) }

    course = sky.bodies[body].course else panic("only the central body has no course")
    current = course.orbit_at(at)
    parent = globes[current.parent]
    globes[body].center = parent.center.plus(current.offset_above(parent.radius, at))
  }

  Scene { globes }
}

// The body is at its parent's place, plus the offset that its current orbit gives it.
pub spec fn is_on_orbit(bodies: [Body], globes: [Globe], body: Int, at: Moment) -> Bool {
  if not 0 <= body < min(bodies.size, globes.size) { return false }
  course = bodies[body].course else return false
  current = course.orbit_at(at)
  parent = globes.get(current.parent) else return false
  offset = current.offset_above(parent.radius, at)
  globes[body].center.x == parent.center.x + offset.x
    and globes[body].center.y == parent.center.y + offset.y
}

// If the body's current orbit is at least as wide as its parent's radius, its center isn't inside
// that parent.
spec fn stays_above_ground(bodies: [Body], globes: [Globe], body: Int, at: Moment) -> Bool {
  if not 0 <= body < min(bodies.size, globes.size) { return false }
  course = bodies[body].course else return false
  current = course.orbit_at(at)
  parent = globes.get(current.parent) else return false
  (x, y) = (parent.center.x - globes[body].center.x, parent.center.y - globes[body].center.y)
  current.radius.units < parent.radius or x * x + y * y >= parent.radius * parent.radius
}

// The smallest apparent size that an audience can make out.
pub type MinSize = Degrees where 0 <= it <= 360

pub const one_arcminute: MinSize = 0.016667

pub data Sighting {
  direction: F64?,  // In degrees, as is the size.
  distance: Int,    // In meters, from center to center.
  size: F64,
  hidden_by: Size?,
  is_too_small: Bool,
}

// This is for claims and tests. A check goes by `stretches.Verdict.is_visible`.
pub fn Sighting.is_visible(self) -> Bool { @hidden_by is none and not @is_too_small }

// Looks from the center of the body `eye`, which doesn't block its own view.
pub fn Scene.look(self, eye: Size, target: Size, min_size: MinSize) -> Sighting {
  require eye < @globes.size, target < @globes.size

  // A target that's covered by a nearer body isn't visible.
  claim every other in 0..@globes.size {
    if other != eye
        and other != target
        and sight.is_nearer(@seen_from(eye, other), @seen_from(eye, target))
        and sight.disc_covers(@seen_from(eye, other), @seen_from(eye, target)) {
      not result.is_visible()
    }
  }

  // It's visible just when it's large enough, and nothing is in the way.
  claim result.is_visible()
    == (not result.size < F64(min_size.units) / 1e6 and @is_clear(eye, target))
  claim if result.hidden_by is some(other) { @is_in_front(other, eye, target) }
  claim result.is_too_small == (result.size < F64(min_size.units) / 1e6)

  // The measurements are the target's.
  spec from = @globes[eye].center
  spec to = @globes[target].center
  claim sight.is_length(result.distance, to.x - from.x, to.y - from.y)
  claim result.distance == @seen_from(eye, target).distance()
  claim identical(result.size, @seen_from(eye, target).apparent_size())
  claim identical(result.direction, @seen_from(eye, target).direction())

  globe = @seen_from(eye, target)
  size = globe.apparent_size()
  Sighting {
    direction: globe.direction(),
    distance: globe.distance(),
    size,
    hidden_by: @hider(eye, target),
    is_too_small: size < F64(min_size.units) / 1e6,
  }
}

pub proof fn distance_is_mutual(scene: Scene, one: Size, other: Size, min_size: MinSize) {
  require one < scene.globes.size, other < scene.globes.size

  claim if scene.look(one, other, min_size) returns there {
    if scene.look(other, one, min_size) returns back { there.distance == back.distance }
  }
}

pub fn Scene.seen_from(self, eye: Size, body: Size) -> Globe {
  require eye < @globes.size, body < @globes.size

  claim result.radius == @globes[body].radius
  claim @globes[eye].center.x + result.center.x == @globes[body].center.x
  claim @globes[eye].center.y + result.center.y == @globes[body].center.y

  Globe { center: @globes[body].center.minus(@globes[eye].center), radius: @globes[body].radius }
}

pub spec fn Scene.is_in_the_way(self, other: Int, eye: Size, target: Size) -> Bool {
  0 <= other < @globes.size
    and eye < @globes.size
    and target < @globes.size
    and other != eye
    and other != target
    and sight.obscures(@seen_from(eye, other), @seen_from(eye, target))
}

pub spec fn Scene.is_clear(self, eye: Size, target: Size) -> Bool {
  every other in 0..@globes.size { not @is_in_the_way(other, eye, target) }
}

// The body is in the way, and isn't buried in another that is.
pub spec fn Scene.is_outer_hider(self, body: Int, eye: Size, target: Size) -> Bool {
  @is_in_the_way(body, eye, target) and every other in 0..@globes.size {
    if @is_in_the_way(other, eye, target) {
      not sight.is_buried_in(@seen_from(eye, body), @seen_from(eye, other))
    }
  }
}

// Of those, it has the nearest edge.
pub spec fn Scene.is_in_front(self, body: Int, eye: Size, target: Size) -> Bool {
  @is_outer_hider(body, eye, target) and every other in 0..@globes.size {
    if @is_outer_hider(other, eye, target) {
      sight.exact_edge(@seen_from(eye, body)) <= sight.exact_edge(@seen_from(eye, other))
    }
  }
}

// Of the bodies that hide the target, returns the one in front, since that's what the audience
// sees.
fn Scene.hider(self, eye: Size, target: Size) -> Size? {
  require eye < @globes.size, target < @globes.size

  claim (result is none) == @is_clear(eye, target)
  claim if result is some(other) { @is_in_front(other, eye, target) }

  wanted = @seen_from(eye, target)
  var hiders = List<Size>()
  for other in 0..@globes.size {
    invariant every body in hiders { @is_in_the_way(body, eye, target) }
    invariant every body in 0..other {
      if @is_in_the_way(body, eye, target) { hiders.has(body) }
    }

    if other != eye and other != target and @seen_from(eye, other).hides(wanted) {
      hiders.push(other)
    }
  }

  globes = hiders.map(other => @seen_from(eye, other))
  prove every body in 0..@globes.size {
    if @is_in_the_way(body, eye, target) { globes.has(@seen_from(eye, body)) }
  }

  prove every body in hiders {
    @is_outer_hider(body, eye, target) == sight.is_unburied(@seen_from(eye, body), globes)
  }

  front = try sight.foremost(globes)
  hiders.first_where(other => @seen_from(eye, other) == front)
}
