// Positions on the planet's surface, and the points in space that they stand for.
import vectors { Vec2, Vec3, vec2, vec3 }
import extra/space

// Angles are in microdegrees.
pub const quarter_turn = 90_000_000
pub const half_turn = 180_000_000
pub const full_turn = 360_000_000

pub type Latitude = Int where -quarter_turn <= it <= quarter_turn

// The date line counts as 180° west, so that each meridian has just one longitude.
pub type Longitude = Int where -half_turn <= it < half_turn

pub data Position { latitude: Latitude, longitude: Longitude }

// A point on the unit sphere. The x axis goes through 0°N 0°E, y through 0°N 90°E, and z through
// the north pole.
pub type Point = Vec3<F64>

// Returns the angle's cosine as x, and its sine as y.
pub fn direction(microdegrees: Int) -> Vec2<F64> {
  space.direction_from_degrees(F64(microdegrees) / 1e6)
}

pub fn Position.point(self) -> Point {
  up = direction(@latitude)
  around = direction(@longitude)
  vec3(up.x * around.x, up.x * around.y, up.y)
}

// Returns the nearest position. The point needn't have a length of exactly 1.
pub fn Position.of(point: Point) -> Position {
  latitude = space.angle_of(vec2(point.xy().length(), point.z))
  longitude = space.angle_of(point.xy())
  Position.from_degrees(latitude.to_degrees(), longitude.to_degrees())
}

pub fn Position.from_degrees(latitude: F64, longitude: F64) -> Position {
  north = (latitude * 1e6).round().to_int(-quarter_turn, quarter_turn)
    else panic("a latitude is from -90° to 90°")
  east = (longitude * 1e6).round().to_int(-half_turn, half_turn)
    else panic("a longitude is from -180° to 180°")
  Position { latitude: north, longitude: if east == half_turn { -half_turn } else { east } }
}
