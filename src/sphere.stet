// Positions on the planet's surface, and the points in space that they stand for.
import vectors { Vec2, Vec3, vec2, vec3 }
import extra/space
import ./millionths

// Angles are in trillionths of a degree. That's about as fine as the trigonometry is accurate, so
// rounding to it puts a point that belongs on a map pixel's edge there, and hardly any other.
pub const microdegree = 1_000_000
pub const degree = 1_000_000 * microdegree
pub const quarter_turn = 90 * degree
pub const half_turn = 180 * degree
pub const full_turn = 360 * degree

pub type Latitude = Int where -quarter_turn <= it <= quarter_turn

// The date line counts as 180° west, so that each meridian has just one longitude.
pub type Longitude = Int where -half_turn <= it < half_turn

pub data Position { latitude: Latitude, longitude: Longitude }

// A point on the unit sphere. The x axis goes through 0°N 0°E, y through 0°N 90°E, and z through
// the north pole.
pub type Point = Vec3<F64>

// Returns the angle's cosine as x, and its sine as y.
pub fn direction(angle: Int) -> Vec2<F64> { space.direction_from_degrees(F64(angle) / F64(degree)) }

pub fn Position.point(self) -> Point { point_from(direction(@latitude), direction(@longitude)) }

// Takes the directions of a latitude and of a longitude.
pub fn point_from(up: Vec2<F64>, around: Vec2<F64>) -> Point {
  vec3(up.x * around.x, up.x * around.y, up.y)
}

// Returns the nearest position. The point needn't have a length of exactly 1.
pub fn Position.of(point: Point) -> Position {
  latitude = angle_of(vec2(point.xy().length(), point.z))
  Position { latitude, longitude: to_longitude(angle_of(point.xy())) }
}

fn angle_of(vector: Vec2<F64>) -> Int {
  (space.angle_of(vector).to_degrees() * F64(degree)).round().to_int(-half_turn, half_turn)
    else panic("an angle is from -180° to 180°")
}

// Returns the nearest position in whole microdegrees.
pub fn Position.from_degrees(latitude: F64, longitude: F64) -> Position {
  Position {
    latitude: millionths.nearest(latitude) * microdegree,
    longitude: longitude_from_degrees(longitude),
  }
}

// Returns the nearest longitude in whole microdegrees.
pub fn longitude_from_degrees(degrees: F64) -> Longitude {
  to_longitude(millionths.nearest(degrees) * microdegree)
}

// Turns the position about the planet's axis. A pole stays where it is, and is given longitude 0.
pub fn Position.turned_east(self, angle: Longitude) -> Position {
  longitude = if @latitude.abs() == quarter_turn { 0 } else { to_longitude(@longitude + angle) }
  Position { latitude: @latitude, longitude }
}

fn to_longitude(angle: Int) -> Longitude { (angle + half_turn).floor_mod(full_turn) - half_turn }
