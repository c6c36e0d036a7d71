// A system as curators enter it and as it's stored. Every write to its bodies is in this module.
import error
import json { Json }
import sql { Row }
import server/db { Tx }
import server/row
import server/row_ids { Id }
import ./access { Bodies, Curator, Presenter, Systems }
import ./orbit { Radius }

pub type Name = Text where 1 <= it.char_count() <= 100

// A body's first orbit gives its angle at the system's epoch.
pub data System is Json, Row { id: Id<Systems>, name: Text, epoch: Moment }

pub type Kind = central | planet | moon | spacecraft
pub Kind is Json
pub Kind is Row

pub data Body is Json, Row { id: Id<Bodies>, name: Text, kind: Kind, radius_km: Radius }

// The central body is first, and the rest are in the order they were added.
pub data Catalog { system: System, bodies: List<Body> }

pub fn load(reader: Presenter, edit tx: Tx, system_id: Id<Systems>) -> Catalog {
  system = error.found(tx.find<System>(access.systems(reader), system_id))
  bodies = tx.all<Body>("""
    select * from {access.bodies(reader)} where system_id = {system_id}
    order by kind <> 'central', id
    """)

  Catalog { system, bodies }
}

pub data NewCenter is Json { name: Name, radius_km: Radius }

pub fn add_center(curator: Curator, edit tx: Tx, system_id: Id<Systems>, new: NewCenter) -> Body {
  row.required(tx.execute_one<Body>("""
    insert into {access.bodies_to_edit(curator)} (system_id, name, kind, radius_km)
    values ({system_id}, {new.name}, {Kind.central}, {new.radius_km}) returning *
    """))
}
