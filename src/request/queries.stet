// Refuses a query that has a name which its route doesn't take. The library would ignore it.
import format
import url
import server/http
import ../access { Bearer }
import ./fields

// A route that reads a query, and the names in that query. Any other route takes none.
pub data QueryRoute { route: Text, names: List<Text> }

pub fn reading<Query: http.Query>(route: Str) -> QueryRoute {
  QueryRoute { route, names: names_in<Query>.map(name => copy name) }
}

const names_in<Query: http.Query>: List<Str> = format.names_of<Query, http.InQuery>()

// Every request but a health check comes through here, ahead of its route.
pub data KnownNamesOnly { query_routes: List<QueryRoute> }

pub KnownNamesOnly is http.Order<Bearer> {
  fn answer(
    self,
    edit arrived: http.Arrived<Bearer>,
    steps: http.OrderSteps<Bearer>,
  ) -> http.Response {
    arrived.require_path()
    route = arrived.require_route()
    method: Str = if route.method == "HEAD" { "GET" } else { route.method }
    taken = @names_taken("{method} {arrived.pattern(route)}")
    if first_unknown(arrived.request().target(), taken) is some(name) {
      arrived.require_caller()
      fail fields.invalid(name, "isn't a name that this route takes")
    }

    arrived.run(steps, route)
  }
}

fn KnownNamesOnly.names_taken(self, route: Str) -> [Text] {
  found = @query_routes.first_where(known => known.route == route) else return []
  found.names
}

fn first_unknown(target: Str, taken: [Text]) -> Text? {
  (_, query) = target.cut('?')
  url.parse_query(try query).first_where(param => not taken.has(param.name))?.name
}
