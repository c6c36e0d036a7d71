// The routes that say how things stand at one moment.
import error
import json { Json }
import server/db
import server/http
import server/row_ids { Id }
import server/verbs { Verbs }
import ./access { Bearer, Bodies, ReadingPresenter, Systems }
import ./catalog { Catalog }
import ./chart
import ./reports { Appearance, Named }
import ./request/fields { Time }
import ./request/queries
import ./scene { MinSize, Scene }

const view_route = "GET /systems/:system_id/view"
const chain_route = "GET /systems/:system_id/bodies/:id/chain"

pub const query_routes = [
  queries.reading<ViewQuery>(view_route),
  queries.reading<ChainQuery>(chain_route),
]

pub fn add_routes(edit router: http.Router<Bearer>) {
  router.read(view_route, show_view)
  router.read(chain_route, show_chain)
}

data ViewQuery is http.Query {
  from: Id<Bodies>,
  at: Time,
  min_size_degrees: MinSize = scene.one_arcminute,
}

data View is Json { from: Named, at: Moment, bodies: List<Appearance> }

fn show_view(
  reader: ReadingPresenter,
  request: http.Request,
  system_id: Id<Systems>,
  query: ViewQuery,
) -> View {
  system = db.snapshot(tx => catalog.load(reader, edit tx, system_id))
  eye = system.position_for("from", query.from)
  request.compute(() => view_from(system, eye, query.at, query.min_size_degrees))
}

fn view_from(system: Catalog, eye: Size, at: Moment, min_size: MinSize) -> View {
  require eye < system.bodies.size

  // It reports once on every other body, in order.
  claim result.from.is_of(system, eye) and result.at == at
  claim result.bodies.size == system.bodies.size - 1
  claim every i, seen in result.bodies {
    target = if i < eye { i } else { i + 1 }
    seen.is_of(system, target, Scene.of(chart.sky_of(system), at).look(eye, target, min_size))
  }

  now = Scene.of(chart.sky_of(system), at)
  var bodies = List<Appearance>()
  for target in 0..system.bodies.size {
    invariant bodies.size == if target <= eye { target } else { target - 1 }

    if target != eye {
      bodies.push(Appearance.of(system, target, now.look(eye, target, min_size)))
    }
  }

  View { from: Named.at(system, eye), at, bodies }
}

data ChainQuery is http.Query { at: Time }
data Chain is Json { at: Moment, chain: List<Named> }

fn show_chain(
  reader: ReadingPresenter,
  request: http.Request,
  system_id: Id<Systems>,
  id: Id<Bodies>,
  query: ChainQuery,
) -> Chain {
  system = db.snapshot(tx => catalog.load(reader, edit tx, system_id))
  body = error.found(system.position(id))
  request.compute(() => chain_of(system, body, query.at))
}

fn chain_of(system: Catalog, body: Size, at: Moment) -> Chain {
  require body < system.bodies.size

  spec links = chart.sky_of(system).chain(body, at)
  claim result.at == at and result.chain.size == links.size
  claim every i, link in result.chain { link.is_of(system, links[i]) }

  Chain { at, chain: chart.sky_of(system).chain(body, at).map(link => Named.at(system, link)) }
}
