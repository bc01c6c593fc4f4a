fn at(latitude: Latitude, longitude: Longitude) -> Point { Point { latitude, longitude } }
fn is_about(km: F64, expected: F64) -> Bool { (km - expected).abs() < 0.5 }

test "known distances" {
  expect distance_km(at(51.5, -0.1), at(51.5, -0.1)) == 0.0
  expect is_about(distance_km(at(51.5074, -0.1278), at(48.8566, 2.3522)), 343.6)  // London to Paris
  expect is_about(distance_km(at(0.0, 179.5), at(0.0, -179.5)), 111.2)  // across the date line
  expect is_about(distance_km(at(89.5, 0.0), at(89.5, 180.0)), 111.2)  // across the pole
  expect is_about(distance_km(at(12.0, 10.0), at(-12.0, -170.0)), 20_015.1)  // opposite points
}

type Tenths = Int where -900 <= it <= 900

test "the band holds every point within the radius" (a: Tenths, b: Tenths, east: Tenths) {
  (center, other) = (at(F64(a) / 10.0, 0.0), at(F64(b) / 10.0, F64(east) / 5.0))
  (south, north) = latitude_band(center, distance_km(center, other))
  expect south <= other.latitude <= north
}
