// The bodies of one system, which are known to hang together at every moment.
import ./chains { center, has_chain }
import ./orbit { Course, Radius }

part proofs/sky

// Only the central body has no course.
pub data Body { radius: Radius, course: Course? = none }

// Bodies are numbered by their position in the list, and the central one is first.
pub type Sky { pub readonly bodies: List<Body> }
  claim is_well_formed(@bodies)

  // At any moment, every body has a chain of parents to the central body. That it has only one is
  // `chains.chain_is_unique`.
  claim every at: Moment { hangs_together(@bodies, at) }

// At this moment, the body's parents lead round in a loop.
pub data Adrift { body: Size, at: Moment }

// A Moment stops this far on each side of 1970, which is about 18,000 years.
pub const moment_limit_micros = 1 << 59

pub const beginning_of_time: Moment =
  Moment.checked_from_micros(-moment_limit_micros) else panic("that's the earliest Moment")

pub fn Sky.of(take bodies: List<Body>) -> Sky {
  require is_well_formed(bodies)

  claim if succeeds { result.bodies == old bodies }

  // Bodies are only refused if one of them really does come adrift.
  claim if fails Adrift { body, at } {
    body < (old bodies).size and not has_chain(parents_at(old bodies, at), body)
  }

  // Nothing changes parent between one of these moments and the next.
  moments = turning_points(bodies)
  for at in moments {
    _ = chains.outward_order(parents_at(bodies, at)) catch stranded {
      fail Adrift { body: stranded.body, at }
    }
  }

  prove every at: Moment { hangs_together(bodies, at) } by {
    holds_between_turns(bodies, moments, at)
  }

  Sky { bodies }
}

// Returns the body, its parent at that moment, and so on to the central body.
pub fn Sky.chain(self, body: Size, at: Moment) -> List<Size> {
  require body < @bodies.size

  claim chains.is_chain(parents_at(@bodies, at), body, result)

  chains.chain_of(parents_at(@bodies, at), body)
}

// Returns the bodies that orbit, each after its parent at that moment.
pub fn Sky.outward_order(self, at: Moment) -> List<Size> {
  chains.outward_order(parents_at(@bodies, at)) catch _ { panic("a Sky has no loops") }
}

pub spec fn hangs_together(bodies: [Body], at: Moment) -> Bool {
  every body in 0..bodies.size { has_chain(parents_at(bodies, at), body) }
}

pub fn is_well_formed(bodies: [Body]) -> Bool {
  bodies.size > 0
    and bodies[center].course is none
    and bodies[1..].all(body => body.course is some(course) and course.stays_among(bodies.size))
}

pub fn parents_at(bodies: [Body], at: Moment) -> List<Size> {
  claim result.size == bodies.size
  claim every i, body in bodies {
    if body.course is some(course) { result[i] == course.orbit_at(at).parent }
  }

  bodies.map(body => body.parent_at(at))
}

fn Body.parent_at(self, at: Moment) -> Size {
  if @course is some(course) { course.orbit_at(at).parent } else { center }
}

fn turning_points(bodies: [Body]) -> List<Moment> {
  claim result.has(beginning_of_time) and has_every_transfer(result, bodies)

  var moments: List<Moment> = [beginning_of_time]
  for body in bodies {
    if body.course is some(course) { moments.append(course.transfers.map(orbit => orbit.since)) }
  }

  moments
}
