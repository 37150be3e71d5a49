// Sites, and the distances between them.
//
// A site's coordinates are turned once into a point in space, in whole centimetres. Comparing two
// points then needs only integers, so it's exact, gives the same answer either way round, and has
// no special cases at the poles or the date line.
//
// The distance between points is the straight line, which is never longer than the way over the
// ground. At 120 km it's 2 m shorter, so the difference only ever keeps repeaters farther apart.

import sql { Row }

// In degrees, on WGS 84. North and east are positive.
pub type Latitude = F64 where -90.0 <= it <= 90.0
pub type Longitude = F64 where -180.0 <= it <= 180.0

pub const cm_per_km = 100_000
const equator_radius_cm = 637_813_700.0
const eccentricity_squared = 0.006_694_379_990_14

// Centimetres from the earth's centre, along one axis.
type Coordinate = Int where -640_000_000 <= it <= 640_000_000

pub data Position is Row { x_cm: Coordinate, y_cm: Coordinate, z_cm: Coordinate }

pub fn position_of(latitude: Latitude, longitude: Longitude) -> Position {
  (north, east) = (latitude.to_radians(), longitude.to_radians())
  radius = equator_radius_cm / (1.0 - eccentricity_squared * north.sin() * north.sin()).sqrt()
  Position {
    x_cm: coordinate(radius * north.cos() * east.cos()),
    y_cm: coordinate(radius * north.cos() * east.sin()),
    z_cm: coordinate(radius * (1.0 - eccentricity_squared) * north.sin()),
  }
}

fn coordinate(cm: F64) -> Coordinate {
  cm.round().to_int(-640_000_000, 640_000_000) else panic("a site is on the earth's surface")
}

fn Position.squared_cm_to(self, other: Position) -> Int {
  (x, y, z) = (@x_cm - other.x_cm, @y_cm - other.y_cm, @z_cm - other.z_cm)
  x * x + y * y + z * z
}

pub type Kilometres = Int where 0 <= it <= 20_000

// Exactly that far away counts as within.
pub fn Position.is_within(self, km: Kilometres, other: Position) -> Bool {
  limit = km * cm_per_km
  @squared_cm_to(other) <= limit * limit
}

// To the nearest 100 m, for people to read.
pub type RoundedKm = Decimal(1)

pub fn Position.km_to(self, other: Position) -> RoundedKm {
  claim is_rounded_distance(result, self, other)

  RoundedKm.units((@squared_cm_to(other).isqrt() + 5_000) / 10_000)
}

// Whether `km` is within 50 m of the distance between the two, with a half rounded up.
pub spec fn is_rounded_distance(km: RoundedKm, a: Position, b: Position) -> Bool {
  (x, y, z) = (a.x_cm - b.x_cm, a.y_cm - b.y_cm, a.z_cm - b.z_cm)
  (least_cm, beyond_cm) = (max(km.units * 10_000 - 5_000, 0), km.units * 10_000 + 5_000)
  km.units >= 0 and least_cm * least_cm <= x * x + y * y + z * z < beyond_cm * beyond_cm
}
