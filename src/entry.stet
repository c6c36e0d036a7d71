// A body as curators enter it. It names other bodies by their ids.
import json { Json }
import sql { Row }
import server/row_ids { Id }
import ./access { Bodies }
import ./orbit { Angle, Period, Radius }
import ./request/fields { Name, Time }

pub type Kind = central | planet | moon | spacecraft
pub Kind is Json
pub Kind is Row

pub data Orbit is Json, Row {
  parent_id: Id<Bodies>,
  radius_km: Radius,
  period_seconds: Period,
  angle_degrees: Angle = 0,
  is_clockwise: Bool = false,
}

pub data NewTransfer is Json { at: Time, orbit: Orbit }
pub data Transfer is Json { at: Moment, orbit: Orbit }

pub data NewBody is Json {
  name: Name,
  kind: Kind,
  radius_km: Radius,
  orbit: Orbit? = none,
  transfers: List<NewTransfer> = [],
}

pub data Body is Json {
  id: Id<Bodies>,
  name: Text,
  kind: Kind,
  radius_km: Radius,
  orbit: Orbit? = none,
  transfers: List<Transfer> = [],
}

pub fn Body.ever_circles(self, parent: Id<Bodies>) -> Bool {
  @orbit?.parent_id == parent or @transfers.any(transfer => transfer.orbit.parent_id == parent)
}

// Makes the checks that don't depend on any other body.
pub fn NewBody.check_form(self) {
  if (@kind is :central) != (@orbit is none) {
    fail fields.invalid(
      "orbit",
      "is needed for every body but the central one, which can't have one",
    )
  }

  if @kind is not :spacecraft and not @transfers.is_empty() {
    fail fields.invalid("transfers", "are only for spacecraft")
  }

  if Set.of(@transfers.map(transfer => transfer.at)).size < @transfers.size {
    fail fields.invalid("transfers", "must each be at a different time")
  }
}
