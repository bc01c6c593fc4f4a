// The parameters of a search.
import error
import format
import time { Date }
import url
import server/http
import ./geo { Latitude, Longitude, Point }
import ./recency { DayCount }

pub type Radius = F64 where 0.0 <= it <= 500.0
pub type StopCount = Int where 1 <= it <= 10

// An empty `date` is the same as none, which means today in UTC. Any other empty value gets 400.
pub data Search {
  latitude: Latitude,
  longitude: Longitude,
  radius_km: Radius,
  date: Date? = none,
  max_sites: StopCount = 3,
  recent_days: DayCount? = none,
}

pub fn Search.center(self) -> Point { Point { latitude: @latitude, longitude: @longitude } }

// ## Reading it from a query

// `recent_days` is read in a second pass, so that a slip in it is reported after any other. In one
// pass, the library would report a bad escape such as `recent_days=%ff` first.
pub Search is http.Query { skip recent_days }
pub data SecondPass { recent_days: DayCount? = none }
pub SecondPass is http.Query { null_is_none = false }

const parameters =
  format.names_of<Search, http.InQuery>() + format.names_of<SecondPass, http.InQuery>()

// The library ignores an unknown parameter, so a misspelt search would be answered as if it were
// right. This looks for one first, so that it's reported in place of the one that's missing.
pub fn read_search(
  request: http.Request,
  first: http.Later<Search>,
  second: http.Later<SecondPass>,
) -> Search {
  for parameter in url.parse_query(request.target().cut('?').1 else "") {
    if not parameters.has(parameter.name) {
      unknown = error.bad_request("isn't a known parameter", code: "unknown_name")
      fail error.with_field(unknown, parameter.name)
    }
  }

  search = first.read()
  Search { ..search, recent_days: second.read().recent_days }
}
