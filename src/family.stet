// A body's family is itself, every body whose first orbit is around it, and their families in turn.
import error
import server/row_ids { Id }
import ./access { Bodies }
import ./catalog { Catalog }
import ./chains { center }
import ./entry { Body }

// Returns the body's family, in the catalog's order. Fails if the rest of the sky needs any of it.
pub fn to_delete(system: Catalog, id: Id<Bodies>) -> List<Body> {
  head = error.found(system.position(id))
  if head == center {
    fail error.conflict("The central body only goes with its system.", code: "in_use")
  }

  is_member = chains.family_of(
    system.bodies.map(body => first_parent(system, body)),
    head,
  ) catch _ {
    panic("every change to a system is checked for loops")
  }

  var members = List<Body>()
  for i, body in system.bodies {
    if is_member[i] {
      members.push(body)
      continue
    }

    // A craft that arrives from outside would be left with nothing to circle.
    if body.transfers.first_where(transfer => is_member[parent_of(system, transfer.orbit)])
        is some(visit) {
      fail error.conflict(
        "Body {body.id.value} transfers to body {visit.orbit.parent_id.value}, from outside the family.",
        code: "in_use",
      )
    }
  }

  members
}

fn first_parent(system: Catalog, body: Body) -> Size {
  if body.orbit is some(first) { parent_of(system, first) } else { center }
}

fn parent_of(system: Catalog, orbit: entry.Orbit) -> Size {
  system.position(orbit.parent_id) else panic("a foreign key keeps a parent in its system")
}
