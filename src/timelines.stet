// The route that says when a target can be seen.
import json { Json }
import server/db
import server/http
import server/row_ids { Id }
import server/verbs { Verbs }
import ./access { Bearer, Bodies, ReadingPresenter, Systems }
import ./catalog { Catalog }
import ./chart
import ./reports { Named, StretchReport }
import ./request/fields { Time }
import ./request/queries
import ./scene { MinSize }
import ./stretches { Gaze, Span, Step }

const timeline_route = "GET /systems/:system_id/timeline"
pub const query_routes = [queries.reading<TimelineQuery>(timeline_route)]

pub fn add_routes(edit router: http.Router<Bearer>) { router.read(timeline_route, show_timeline) }

const max_stretches = 1000
const max_placings = 10_000_000  // Each moment that's judged places all of the system's bodies.

data TimelineQuery is http.Query {
  from: Id<Bodies>,
  target: Id<Bodies>,
  start: Time,
  end: Time,
  step_seconds: Step = 1,
  min_size_degrees: MinSize = scene.one_arcminute,
}

data Timeline is Json { from: Named, target: Named, stretches: List<StretchReport>, next: Moment? }

fn show_timeline(
  reader: ReadingPresenter,
  request: http.Request,
  system_id: Id<Systems>,
  query: TimelineQuery,
) -> Timeline {
  system = db.snapshot(tx => catalog.load(reader, edit tx, system_id))
  (gaze, span) = (query.gaze(system), query.span(system))
  request.compute(() => timeline_of(system, gaze, span))
}

fn TimelineQuery.gaze(self, system: Catalog) -> Gaze {
  eye = system.position_for("from", @from)
  target = system.position_for("target", @target)
  if target == eye { fail fields.invalid("target", "is also the viewpoint") }

  Gaze { eye, target, min_size: @min_size_degrees }
}

fn TimelineQuery.span(self, system: Catalog) -> Span {
  if @end < @start { fail fields.invalid("end", "is before the start") }

  span = Span.until(@start, @end, @step_seconds)
  allowed = max_placings / system.bodies.size
  if span.last >= allowed {
    fail fields.invalid("end", "is too far from the start, as this system allows {allowed} moments")
  }

  span
}

fn timeline_of(system: Catalog, gaze: Gaze, span: Span) -> Timeline {
  claim result.from.is_of(system, gaze.eye) and result.target.is_of(system, gaze.target)

  // It has the first 1,000 stretches, and a `next` just if any moment comes after them.
  spec wanted = gaze.follow(chart.sky_of(system), span, 1000).stretches
  spec following = wanted[wanted.size - 1].last + 1
  claim result.stretches.size == wanted.size
  claim every i, stretch in wanted { result.stretches[i].is_of(system, span, stretch) }
  claim result.next == if following <= span.last { span.moment(following) } else { none }

  found = gaze.follow(chart.sky_of(system), span, max_stretches).stretches
  reached = found[found.size - 1].last
  Timeline {
    from: Named.at(system, gaze.eye),
    target: Named.at(system, gaze.target),
    stretches: found.map(stretch => StretchReport.of(system, span, stretch)),
    next: if reached < span.last { span.moment(reached + 1) } else { none },
  }
}
