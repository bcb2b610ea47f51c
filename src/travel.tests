import random

fn at(latitude: Latitude, longitude: Longitude) -> Position { Position { latitude, longitude } }

test "distances agree with published ones" {
  expect miles_between(at(36.12, -86.67), at(33.94, -118.40)) == 1793  // Nashville to Los Angeles
  expect miles_between(at(40.0, -90.0), at(41.0, -90.0)) == 69  // a degree of latitude
  expect miles_between(at(60.0, 10.0), at(60.0, 11.0)) == 34  // a degree of longitude at 60 north
}

test "distances are right across the date line, at the poles and to the far side of the earth" {
  expect miles_between(at(0.0, 179.5), at(0.0, -179.5)) == 69
  expect miles_between(at(90.0, 0.0), at(90.0, 120.0)) == 0
  expect miles_between(at(90.0, 0.0), at(-90.0, 0.0)) == 12_436
  expect miles_between(at(10.0, 20.0), at(-10.0, -160.0)) == 12_436
}

test "two ends of a truck stop are the same place" {
  expect miles_between(at(41.618, -90.781), at(41.621, -90.776)) == 0
}

test "a distance is the same both ways, and zero from a place to itself" (
  a: Position,
  b: Position,
) {
  expect miles_between(a, b) == miles_between(b, a)
  expect miles_between(a, a) == 0
}

test "drivable miles are rounded down, and never overflow" {
  expect drivable_miles(65, 0s) == 0
  expect drivable_miles(65, 30m) == 32
  expect drivable_miles(60, 1h - 1us) == 59
  expect drivable_miles(Int.max_value(), 10_000h) == i128(Int.max_value()) * 10_000
}

// Measures the angle between two lines from the earth's center, which shares no formula with the
// code.
fn miles_by_vectors(a: Position, b: Position) -> F64 {
  ((ax, ay, az), (bx, by, bz)) = (unit_vector(a), unit_vector(b))
  cross = (ay * bz - az * by).powi(2) + (az * bx - ax * bz).powi(2) + (ax * by - ay * bx).powi(2)
  3958.8 * cross.sqrt().atan2(ax * bx + ay * by + az * bz)
}

fn unit_vector(position: Position) -> (F64, F64, F64) {
  (north, east) = (position.latitude.to_radians(), position.longitude.to_radians())
  (north.cos() * east.cos(), north.cos() * east.sin(), north.sin())
}

// A thousandth of a mile allows for the rounding of floats.
fn is_rounded_down(a: Position, b: Position) -> Bool {
  -0.001 < miles_by_vectors(a, b) - F64(miles_between(a, b)) < 1.001
}

test "a distance is the true one rounded down, at any two places" (a: Position, b: Position) {
  expect is_rounded_down(a, b)
}

test "a distance is the true one rounded down, on trips from a few yards up" (seed: u16) {
  var rng = random.new(seed)
  for degrees in [0.001, 0.02, 0.3, 5.0, 40.0] {
    from = at(rng.float() * 130.0 - 65.0, rng.float() * 320.0 - 160.0)
    north = (rng.float() - 0.5) * degrees
    east = (rng.float() - 0.5) * degrees
    expect is_rounded_down(from, at(from.latitude + north, from.longitude + east))
  }
}
