// Makes a stored system into a Sky, where each body is known by its position in the catalog and not
// by its id.
import error
import ./catalog { Catalog }
import ./entry { Body }
import ./orbit { Course }
import ./sky { Adrift, Sky }

pub fn sky_of(stored: Catalog) -> Sky {
  claim describes(stored, result.bodies)

  Sky.of(sky_bodies(stored)) catch _ { panic("every change to a system is checked for loops") }
}

// Each of these bodies has the size and the orbits that were entered for it.
pub spec fn describes(stored: Catalog, bodies: [sky.Body]) -> Bool {
  bodies.size == stored.bodies.size and every i, entered in stored.bodies {
    bodies[i].radius == entered.radius_km and describes_course(stored, entered, bodies[i].course)
  }
}

pub spec fn describes_course(stored: Catalog, entered: Body, course: Course?) -> Bool {
  first = entered.orbit else return course is none
  course is some(found)
    and describes_orbit(stored, first, stored.system.epoch, found.first)
    and found.transfers.size == entered.transfers.size
    and every i, transfer in entered.transfers {
      describes_orbit(stored, transfer.orbit, transfer.at, found.transfers[i])
    }
}

pub spec fn describes_orbit(
  stored: Catalog,
  entered: entry.Orbit,
  since: Moment,
  found: orbit.Orbit,
) -> Bool {
  found.parent < stored.bodies.size
    and stored.bodies[found.parent].id == entered.parent_id
    and found.radius == entered.radius_km
    and found.period == entered.period_seconds
    and found.angle == entered.angle_degrees
    and found.is_clockwise == entered.is_clockwise
    and found.since == since
}

// Fails with 409 if the bodies would ever make a loop of parents.
pub fn check_chains(stored: Catalog) {
  claim succeeds == every at: Moment { sky.hangs_together(sky_bodies(stored), at) }

  _ = Sky.of(sky_bodies(stored)) catch Adrift { body, at } {
    id = stored.bodies[body].id.value
    when: error.Sentence = if at == sky.beginning_of_time { "from the start" } else { "at {at}" }
    fail error.conflict("Body {id} would be in a loop of parents {when}.", code: "loop")
  }
}

pub fn sky_bodies(stored: Catalog) -> List<sky.Body> {
  claim describes(stored, result)

  stored.bodies.map(body => {
    first = body.orbit else return sky.Body { radius: body.radius_km }
    transfers = body.transfers.map(transfer => sky_orbit(stored, transfer.orbit, transfer.at))
    sky.Body {
      radius: body.radius_km,
      course: Course { first: sky_orbit(stored, first, stored.system.epoch), transfers },
    }
  })
}

fn sky_orbit(stored: Catalog, entered: entry.Orbit, since: Moment) -> orbit.Orbit {
  orbit.Orbit {
    parent: stored.position(entered.parent_id)
      else panic("a foreign key keeps a parent in its system"),
    radius: entered.radius_km,
    period: entered.period_seconds,
    angle: entered.angle_degrees,
    since,
    is_clockwise: entered.is_clockwise,
  }
}
