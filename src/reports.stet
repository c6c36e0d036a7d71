// The parts of a reply that several routes share. Each type's `is_of` says, for the claims, that it
// tells just what was found.
import json { Json }
import server/row_ids { Id }
import ./access { Bodies }
import ./catalog { Catalog }
import ./entry { Body }
import ./orbit { Kilometers }
import ./scene { Sighting }
import ./sky { moment_limit_micros }
import ./stretches { Span, Stretch }

pub data Named { id: Id<Bodies>, name: Text }

pub fn Named.of(body: Body) -> Named { Named { id: body.id, name: body.name } }
pub fn Named.at(system: Catalog, position: Size) -> Named { Named.of(system.bodies[position]) }

pub spec fn Named.is_of(self, system: Catalog, body: Int) -> Bool {
  system.bodies.get(body) is some(found) and @id == found.id and @name == found.name
}

// The report blames the body that hides the target, or none if none does.
spec fn is_blame_for(blamed: Named?, system: Catalog, hider: Size?) -> Bool {
  body = hider else return blamed is none
  blamed is some(named) and named.is_of(system, body)
}

// ## How a target looks at one moment

pub data Appearance {
  body: Named,
  direction_degrees: F64?,
  distance_km: Kilometers,
  size_degrees: F64,
  hidden_by: Named?,
  is_too_small: Bool,
}

pub Appearance is Json { writes_null = true }

pub fn Appearance.of(system: Catalog, target: Size, sighting: Sighting) -> Appearance {
  claim result.is_of(system, target, sighting)

  Appearance {
    body: Named.at(system, target),
    direction_degrees: sighting.direction,
    distance_km: Kilometers.units(sighting.distance),
    size_degrees: sighting.size,
    hidden_by: sighting.hidden_by.map(other => Named.at(system, other)),
    is_too_small: sighting.is_too_small,
  }
}

pub spec fn Appearance.is_of(self, system: Catalog, target: Int, sighting: Sighting) -> Bool {
  @body.is_of(system, target)
    and identical(@direction_degrees, sighting.direction)
    and @distance_km.units == sighting.distance
    and identical(@size_degrees, sighting.size)
    and @is_too_small == sighting.is_too_small
    and is_blame_for(@hidden_by, system, sighting.hidden_by)
}

// ## Whether it can be seen over a run of moments

pub data StretchReport { first: Moment, last: Moment, hidden_by: Named?, is_too_small: Bool }
pub StretchReport is Json { writes_null = true }

pub fn StretchReport.of(system: Catalog, span: Span, stretch: Stretch) -> StretchReport {
  claim result.is_of(system, span, stretch)

  StretchReport {
    first: span.moment(stretch.first),
    last: span.moment(stretch.last),
    hidden_by: stretch.verdict.hidden_by.map(other => Named.at(system, other)),
    is_too_small: stretch.verdict.is_too_small,
  }
}

pub spec fn StretchReport.is_of(self, system: Catalog, span: Span, stretch: Stretch) -> Bool {
  @first.micros() == min(span.micros_at(stretch.first), moment_limit_micros)
    and @last.micros() == min(span.micros_at(stretch.last), moment_limit_micros)
    and @is_too_small == stretch.verdict.is_too_small
    and is_blame_for(@hidden_by, system, stretch.verdict.hidden_by)
}
