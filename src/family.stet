// A body's family is itself, every body whose first orbit is around it, and their families in turn.
import error
import server/row_ids { Id }
import ./access { Bodies }
import ./catalog { Catalog }
import ./chains { center }
import ./entry { Body }
import ./vetting

// Returns the body's family, in the catalog's order. Fails if the rest of the sky needs any of it.
pub fn to_delete(system: Catalog, id: Id<Bodies>) -> List<Body> {
  require system.bodies.size > 0, system.bodies[center].orbit is none

  claim succeeds
    == (system.position(id) is some(head)
      and head != center
      and is_self_contained(system, ids_of(system, head)))

  claim if succeeds and system.position(id) is some(head) {
    result == system.bodies.filter(body => ids_of(system, head).has(body.id))
  }

  // Nothing that stays is ever left without its parent.
  claim if succeeds {
    every body in system.bodies {
      result.has(body) or every gone in result { not body.ever_circles(gone.id) }
    }
  }

  ids = ids_of(system, vetting.position_to_delete(system, id))
  for body in system.bodies {
    if not ids.has(body.id)
        and body.transfers.first_where(transfer => ids.has(transfer.orbit.parent_id))
          is some(visit) {
      fail error.conflict(
        "Body {body.id.value} transfers to body {visit.orbit.parent_id.value}, from outside the family.",
        code: "in_use",
      )
    }
  }

  system.bodies.filter(body => ids.has(body.id))
}

// No craft from outside transfers to one of these bodies.
spec fn is_self_contained(system: Catalog, ids: Set<Id<Bodies>>) -> Bool {
  every body in system.bodies {
    every transfer in body.transfers {
      if ids.has(transfer.orbit.parent_id) { ids.has(body.id) }
    }
  }
}

fn ids_of(system: Catalog, head: Size) -> Set<Id<Bodies>> {
  require center < head < system.bodies.size

  // First orbits make no loop, so only one set of bodies fits these.
  claim not result.has(system.bodies[center].id)
  claim every i in 1..system.bodies.size {
    body = system.bodies[i]
    result.has(body.id)
      == (i == head or (body.orbit is some(first) and result.has(first.parent_id)))
  }

  parents = system.bodies.map(body => first_parent(system, body))
  is_member = chains.family_of(parents, head) catch _ {
    panic("every change to a system is checked for loops")
  }

  var ids = Set<Id<Bodies>>()
  for i, body in system.bodies {
    invariant every j, other in system.bodies { ids.has(other.id) == (j < i and is_member[j]) }

    if is_member[i] { ids.add(body.id) }
  }

  ids
}

fn first_parent(system: Catalog, body: Body) -> Size {
  first = body.orbit else return center
  system.position(first.parent_id) else panic("a foreign key keeps a parent in its system")
}
