fn is_between(a: Position, b: Position, low_km: Kilometres, high_km: Kilometres) -> Bool {
  not a.is_within(low_km, b) and a.is_within(high_km, b)
}

// The distances over the ground are published ones, for WGS 84.
test "known distances" {
  expect position_of(0.0, 0.0).km_to(position_of(0.0, 1.0)) == 111.3
  expect position_of(0.0, 0.0).km_to(position_of(1.0, 0.0)) == 110.6
  expect position_of(89.0, 0.0).km_to(position_of(90.0, 0.0)) == 111.7
  expect position_of(60.0, 10.0).km_to(position_of(60.0, 11.0)) == 55.8

  // Flinders Peak to Buninyong, which is 54,972 m.
  expect position_of(-37.951_033, 144.424_868).km_to(position_of(-37.652_821, 143.926_496)) == 55.0
}

test "the date line and the poles are no gap" {
  expect is_between(position_of(0.0, 179.9), position_of(0.0, -179.9), 22, 23)
  expect position_of(10.0, 180.0).is_within(0, position_of(10.0, -180.0))
  expect position_of(90.0, 5.0).is_within(0, position_of(90.0, -120.0))
  expect is_between(position_of(0.0, 0.0), position_of(0.0, 180.0), 12_756, 12_757)
}

test "exactly the limit is within it, and a centimetre more isn't" {
  origin = Position { x_cm: 0, y_cm: 0, z_cm: 0 }
  expect origin.is_within(50, Position { x_cm: 3_000_000, y_cm: 4_000_000, z_cm: 0 })
  expect not origin.is_within(50, Position { x_cm: 3_000_000, y_cm: 4_000_001, z_cm: 0 })
}

// The haversine formula, on a sphere of the earth's mean radius.
fn km_on_a_sphere(north_a: F64, east_a: F64, north_b: F64, east_b: F64) -> F64 {
  across = ((north_b - north_a).to_radians() / 2.0).sin().powi(2)
  along = ((east_b - east_a).to_radians() / 2.0).sin().powi(2)
  2.0 * 6_371.0
    * (across + north_a.to_radians().cos() * north_b.to_radians().cos() * along).sqrt().asin()
}

type Hundredths = Int where -200 <= it <= 200

// The sphere differs from the real earth by less than 0.6%.
test "nearby sites are as far apart as on a sphere" (up: Hundredths, right: Hundredths) {
  (north, east) = (F64(each(-88, -45, 0, 23, 60, 88)), F64(each(-178, -72, 0, 135)))
  (other_north, other_east) = (north + F64(up) / 100.0, east + F64(right) / 100.0)
  expected = km_on_a_sphere(north, east, other_north, other_east)
  tenths = position_of(north, east).km_to(position_of(other_north, other_east)).units
  expect (F64(tenths) / 10.0 - expected).abs() <= expected * 0.006 + 0.05
}

test "every site has a position" (latitude: Latitude, longitude: Longitude) {
  centre = Position { x_cm: 0, y_cm: 0, z_cm: 0 }
  expect is_between(centre, position_of(latitude, longitude), 6_356, 6_379)
}
