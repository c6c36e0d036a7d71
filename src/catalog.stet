// A system as it's stored, and how it's read.
import error
import json { Json }
import sql { Row }
import server/db { Tx }
import server/row_ids { Id }
import ./access { Bodies, ReadingPresenter, Systems }
import ./entry { Body, Kind, Transfer }
import ./orbit { Radius }
import ./request/fields

// A body's first orbit gives its angle at the system's epoch.
pub data System is Json, Row { id: Id<Systems>, name: Text, epoch: Moment }

// The central body is first, and the rest are in the order they were added.
pub type Catalog {
  pub readonly system: System,
  pub readonly bodies: List<Body>,
  positions: Map<Id<Bodies>, Size>,
}
  claim every i, body in @bodies { @positions.get(body.id) == i }
  claim every id, i in @positions { i < @bodies.size and @bodies[i].id == id }

pub fn Catalog.id(self) -> Id<Systems> { @system.id }

// Returns where the body is in `bodies`, or none if it isn't in this system.
pub fn Catalog.position(self, id: Id<Bodies>) -> Size? {
  claim every i, body in @bodies { (result == i) == (body.id == id) }
  claim if result is some(i) { i < @bodies.size }

  @positions.get(id)
}

pub fn Catalog.body(self, id: Id<Bodies>) -> Body { @bodies[error.found(@position(id))] }

// Like `position`, for an id in one of a request's fields.
pub fn Catalog.position_for(self, field: Str, id: Id<Bodies>) -> Size {
  @position(id) else fail fields.invalid(field, "isn't a body of this system")
}

// ## Reading

data BodyRow is Row { id: Id<Bodies>, name: Text, kind: Kind, radius_km: Radius }

// A body's first orbit has no `starts_at`.
pub data OrbitRow is Row {
  system_id: Id<Systems>,
  body_id: Id<Bodies>,
  starts_at: Moment?,
  orbit: entry.Orbit,
}

// Call this in a snapshot, or with the system locked, so that the two tables agree.
pub fn load(reader: ReadingPresenter, edit tx: Tx, system_id: Id<Systems>) -> Catalog {
  claim if succeeds { result.system.id == system_id }

  System { id: _, name, epoch } = error.found(tx.find<System>(access.systems(reader), system_id))
  body_rows = tx.all<BodyRow>("""
    select * from {access.bodies(reader)} where system_id = {system_id}
    order by kind <> 'central', id
    """)

  // A `Course` needs its transfers in order of time.
  orbit_rows = tx.all<OrbitRow>("""
    select * from {access.orbits(reader)} where system_id = {system_id} order by starts_at
    """)

  Catalog.of(System { id: system_id, name, epoch }, body_rows, orbit_rows)
}

// Has a system's writers take turns, so that what one checks is still true when it commits.
pub fn lock(writer: ReadingPresenter, edit tx: Tx, system_id: Id<Systems>) -> Catalog {
  access.lock_system(writer, edit tx, system_id)
  load(writer, edit tx, system_id)
}

fn Catalog.of(take system: System, body_rows: [BodyRow], orbit_rows: [OrbitRow]) -> Catalog {
  claim result.system == old system and result.bodies.size == body_rows.size
  claim every i, found in body_rows { is_stored_as(result.bodies[i], found, orbit_rows) }

  var bodies = List<Body>(), positions = Map<Id<Bodies>, Size>()
  for found in body_rows {
    if positions.put(found.id, bodies.size) is not none { panic("an id is a primary key") }
    bodies.push(Body {
      id: found.id,
      name: found.name,
      kind: found.kind,
      radius_km: found.radius_km,
    })
  }

  for done, found in orbit_rows {
    invariant bodies.size == body_rows.size
    invariant every i, stored in body_rows { is_stored_as(bodies[i], stored, orbit_rows[..done]) }

    edit body = bodies[positions.get(found.body_id) else panic("a foreign key has it")]
    if found.starts_at is some(at) {
      body.transfers.push(Transfer { at, orbit: found.orbit })
    } else {
      body.orbit = found.orbit
    }
  }

  Catalog { system, bodies, positions }
}

// The body has what's in its row, and all of its own orbits and no others.
spec fn is_stored_as(body: Body, stored: BodyRow, orbit_rows: [OrbitRow]) -> Bool {
  body.id == stored.id
    and body.name == stored.name
    and body.kind == stored.kind
    and body.radius_km == stored.radius_km
    and body.orbit == first_orbit_in(orbit_rows, stored.id)
    and body.transfers == transfers_in(orbit_rows, stored.id)
}

spec fn first_orbit_in(rows: [OrbitRow], id: Id<Bodies>) -> entry.Orbit? {
  found = try rows.last()
  if found.body_id == id and found.starts_at is none { return found.orbit }
  first_orbit_in(rows[..rows.size - 1], id)
}

spec fn transfers_in(rows: [OrbitRow], id: Id<Bodies>) -> [Transfer] {
  found = rows.last() else return []
  earlier = transfers_in(rows[..rows.size - 1], id)
  if found.body_id == id and found.starts_at is some(at) {
    earlier + [Transfer { at, orbit: found.orbit }]
  } else {
    earlier
  }
}
