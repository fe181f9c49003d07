// Refuses a query name that its route doesn't take, which the library would ignore. Every request
// comes through here, so a route takes no names until it's listed.
import error
import format
import url
import server/http
import ./forecasts { ForecastQuery }
import ./lists { ListQuery }
import ./notebook_lists { NotebookQuery }

const list_names = format.names_of<ListQuery, http.InQuery>()
const notebook_names = format.names_of<NotebookQuery, http.InQuery>()
const forecast_names = format.names_of<ForecastQuery, http.InQuery>()

table names_for_get(pattern: Str) -> [Str] {
  "/species"                      => list_names
  "/species/:species/moths"       => list_names
  "/species/:species/clutches"    => list_names
  "/species/:species/loans"       => list_names
  "/species/:species/leaderboard" => list_names
  "/species/:species/notebook"    => notebook_names
  "/species/:species/forecast"    => forecast_names
  else                            => []
}

// The library's usual order of refusals, with this one straight after a bad token's.
pub data OnlyKnown {}

pub OnlyKnown is http.Order<Text> {
  fn answer(self, edit arrived: http.Arrived<Text>, steps: http.OrderSteps<Text>) -> http.Response {
    arrived.require_path()
    route = arrived.require_route()
    known: [Str] = if route.writes { [] } else { names_for_get(arrived.pattern(route)) }
    if first_unknown(arrived.request().target(), known) is some(name) {
      if route.needs_caller and arrived.caller() is none { arrived.require_caller() }
      fail error.with_field(error.bad_request("isn't a known field", code: "unknown_name"), name)
    }

    arrived.run(steps, route)
  }
}

fn first_unknown(target: Str, known: [Str]) -> Text? {
  query = try target.cut('?').1
  url.parse_query(query).first_where(param => not known.has(param.name))?.name
}
