// Places on the map, and the trips between them.
import math { pi }

const earth_radius_miles = 3958.8
const microdegrees_per_degree = 1_000_000.0
const miles_per_microdegree = earth_radius_miles * pi / 180.0 / microdegrees_per_degree

pub type Miles = Decimal(2)

// Coordinates are in millionths of a degree, which is about four inches.
pub const max_latitude = 90_000_000
pub const max_longitude = 180_000_000
pub type Latitude = Int where -max_latitude <= it <= max_latitude
pub type Longitude = Int where -max_longitude <= it <= max_longitude
pub data Point { latitude: Latitude, longitude: Longitude }

pub fn parse_latitude(text: Str) -> Latitude? { Latitude.of(try parse_microdegrees(text)) }
pub fn parse_longitude(text: Str) -> Longitude? { Longitude.of(try parse_microdegrees(text)) }

// Reads decimal degrees, such as -83.0458.
fn parse_microdegrees(text: Str) -> Int? {
  degrees = try text.to_float()
  (degrees * microdegrees_per_degree).round().to_int()
}

// Returns the length of a one-way trip along a street grid. It's rounded up, so that rounding never
// brings a trip under a limit.
pub fn trip(from: Point, to: Point) -> Miles {
  north = (from.latitude - to.latitude).abs()
  apart = (from.longitude - to.longitude).abs()
  east = min(apart, 2 * max_longitude - apart)

  // Meridians draw together toward the poles.
  middle = F64(from.latitude + to.latitude) / 2.0 / microdegrees_per_degree
  miles = (F64(north) + F64(east) * middle.to_radians().cos()) * miles_per_microdegree
  Miles.units((miles * 100.0).ceil().to_int() else panic("a trip on Earth has a finite length"))
}
