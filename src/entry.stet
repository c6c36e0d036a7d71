// A body as curators enter it. It names other bodies by their ids.
import error
import json { Json }
import sql { Row }
import server/row_ids { Id }
import ./access { Bodies }
import ./orbit { Angle, Period, Radius }

// Postgres can't store a NUL in text.
pub type Name = Text
  where 1 <= it.char_count() <= 100 and not it.has(0),
    "must have 1 to 100 characters, none of them NUL"

// A time in a request. One that's read from a table is a plain Moment, since earlier builds saved
// times outside these years.
pub type Time = Moment where year_0 <= it < year_10000, "must be in the years 0 to 9999, in UTC"

const year_0 = Moment.from_seconds(-62_167_219_200)
const year_10000 = Moment.from_seconds(253_402_300_800)

pub type Kind = central | planet | moon | spacecraft
pub Kind is Json
pub Kind is Row

pub data Orbit is Json, Row {
  parent_id: Id<Bodies>,
  radius_km: Radius,
  period_seconds: Period,
  angle_degrees: Angle = 0,
  is_clockwise: Bool = false,
}

pub data NewTransfer is Json { at: Time, orbit: Orbit }
pub data Transfer is Json { at: Moment, orbit: Orbit }

pub data NewBody is Json {
  name: Name,
  kind: Kind,
  radius_km: Radius,
  orbit: Orbit? = none,
  transfers: List<NewTransfer> = [],
}

pub data Body is Json {
  id: Id<Bodies>,
  name: Text,
  kind: Kind,
  radius_km: Radius,
  orbit: Orbit? = none,
  transfers: List<Transfer> = [],
}

pub fn Body.ever_circles(self, parent: Id<Bodies>) -> Bool {
  @orbit?.parent_id == parent or @transfers.any(transfer => transfer.orbit.parent_id == parent)
}

// Makes the checks that don't depend on any other body.
pub fn NewBody.check_form(self) {
  if (@kind is :central) != (@orbit is none) {
    fail invalid("orbit", "is needed for every body but the central one, which can't have one")
  }

  if @kind is not :spacecraft and not @transfers.is_empty() {
    fail invalid("transfers", "are only for spacecraft")
  }

  if Set.of(@transfers.map(transfer => transfer.at)).size < @transfers.size {
    fail invalid("transfers", "must each be at a different time")
  }
}

pub fn invalid(field: Str, take reason: error.Sentence) -> error.Error {
  error.with_field(error.bad_request(reason), field)
}

// A page is only refused for its `after`, but the library's error doesn't name that field.
pub fn bad_page() -> error.Error { invalid("after", "has to be an earlier page's next") }
