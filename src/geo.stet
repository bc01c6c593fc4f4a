// Places on the globe, and how far apart they are.

pub type Latitude = F64 where -90.0 <= it <= 90.0
pub type Longitude = F64 where -180.0 <= it <= 180.0

pub data Point { latitude: Latitude, longitude: Longitude }

const earth_radius_km = 6371.0

// The distance as the crow flies, by the haversine formula.
pub fn distance_km(from: Point, to: Point) -> F64 {
  north_south = haversine(to.latitude - from.latitude)
  east_west = haversine(to.longitude - from.longitude)
  sum = north_south + from.latitude.to_radians().cos() * to.latitude.to_radians().cos() * east_west

  // Rounding can take the sum just past 1 for opposite points, where asin has no value.
  2.0 * earth_radius_km * min(sum, 1.0).sqrt().asin()
}

fn haversine(degrees: F64) -> F64 { (degrees.to_radians() / 2.0).sin().powi(2) }

// Returns a lowest and a highest latitude for the points within `radius_km`. A degree is a little
// over 111 km, so the band errs on the wide side.
pub fn latitude_band(center: Point, radius_km: F64) -> (F64, F64) {
  degrees = radius_km / 111.0
  (center.latitude - degrees, center.latitude + degrees)
}
