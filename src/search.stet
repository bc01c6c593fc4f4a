// The parameters of a search.
import error
import format
import time { Date }
import url
import server/http
import ./geo { Latitude, Longitude, Point }
import ./recency { DayCount }

pub type Radius = F64 where 0.0 <= it <= 500.0
pub type StopCount = Int where 1 <= it <= 10

pub data Search {
  latitude: Latitude,
  longitude: Longitude,
  radius_km: Radius,
  date: Date?? = none,
  max_sites: StopCount = 3,
  recent_days: DayCount? = none,
}

// An empty value gets 400, except that an empty `date` is read as `some(none)`.
pub Search is http.Query { null_is_none = false }

pub fn Search.center(self) -> Point { Point { latitude: @latitude, longitude: @longitude } }

// A search whose date is empty or left out is for today, in UTC.
pub fn Search.date_or_today(self, now: Moment) -> Date {
  if @date is some(some(date)) { date } else { time.date(now) }
}

const parameters = format.names_of<Search, http.InQuery>()

// The library ignores an unknown parameter, so a misspelt search would be answered as if it were
// right. This looks for one first, so that it's reported in place of the one that's missing.
pub fn read_search(request: http.Request, sent: http.Later<Search>) -> Search {
  for parameter in url.parse_query(request.target().cut('?').1 else "") {
    if not parameters.has(parameter.name) {
      unknown = error.bad_request("isn't a known parameter", code: "unknown_name")
      fail error.with_field(unknown, parameter.name)
    }
  }

  sent.read()
}
