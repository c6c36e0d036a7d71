// Refuses a query that has a name which its route doesn't take. The library would ignore it.
import format
import url
import server/http
import ./access { Bearer }
import ./request/fields
import ./request/pages { PageQuery }
import ./timelines { TimelineQuery }
import ./views { ChainQuery, ViewQuery }

// Every request but a health check comes through here, ahead of its route.
pub data KnownNamesOnly {}

pub KnownNamesOnly is http.Order<Bearer> {
  fn answer(
    self,
    edit arrived: http.Arrived<Bearer>,
    steps: http.OrderSteps<Bearer>,
  ) -> http.Response {
    arrived.require_path()
    route = arrived.require_route()
    method: Str = if route.method == "HEAD" { "GET" } else { route.method }
    taken = names_taken("{method} {arrived.pattern(route)}")
    if first_unknown(arrived.request().target(), taken) is some(name) {
      arrived.require_caller()
      fail fields.invalid(name, "isn't a name that this route takes")
    }

    arrived.run(steps, route)
  }
}

fn first_unknown(target: Str, taken: [Str]) -> Text? {
  (_, query) = target.cut('?')
  url.parse_query(try query).first_where(param => not taken.has(param.name))?.name
}

// A route whose handler reads a query has to be listed here, with that query's type.
fn names_taken(route: Str) -> [Str] {
  match route {
    "GET /accounts" | "GET /systems" | "GET /systems/:system_id/shows" => names_in<PageQuery>
    "GET /systems/:system_id/bodies/:id/chain" => names_in<ChainQuery>
    "GET /systems/:system_id/view" => names_in<ViewQuery>
    "GET /systems/:system_id/timeline" => names_in<TimelineQuery>
    else => []
  }
}

const names_in<T: http.Query>: List<Str> = format.names_of<T, http.InQuery>()
