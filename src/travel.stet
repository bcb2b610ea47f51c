// Places on the earth, and how far a truck can go between them.

const earth_radius_miles = 3958.8

pub type Latitude = F64 where -90.0 <= it <= 90.0, "must be from -90 to 90"
pub type Longitude = F64 where -180.0 <= it <= 180.0, "must be from -180 to 180"
pub data Position { latitude: Latitude, longitude: Longitude }

// No two places are further apart than half the way around the earth.
pub type Miles = Int where 0 <= it <= 12_437
pub type Mph = Int where it >= 1, "must be at least 1"

// Returns the great-circle distance. It's rounded down, so that the pump and the parking space of
// one truck stop count as the same place.
pub fn miles_between(a: Position, b: Position) -> Miles {
  north = ((b.latitude - a.latitude).to_radians() / 2.0).sin()
  east = ((b.longitude - a.longitude).to_radians() / 2.0).sin()
  narrowing = a.latitude.to_radians().cos() * b.latitude.to_radians().cos()

  // Rounding can take this just past 1 for places on opposite sides of the earth.
  haversine = (north * north + narrowing * east * east).clamp(0.0, 1.0)
  miles = 2.0 * earth_radius_miles * haversine.sqrt().asin()
  miles.to_int(0, 12_437) else panic("an arc is at most half of a great circle")
}

// Returns the number of whole miles that can be driven in this time.
pub fn drivable_miles(speed: Mph, gap: Duration) -> i128 {
  require gap >= 0s
  claim result * 3_600_000_000 <= speed * gap.micros() < (result + 1) * 3_600_000_000

  i128(speed) * gap.micros() / 1h.micros()
}
