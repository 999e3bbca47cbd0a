// Positions on the planet's surface.

// Angles are in microdegrees.
pub const quarter_turn = 90_000_000
pub const half_turn = 180_000_000
pub const full_turn = 360_000_000

pub type Latitude = Int where -quarter_turn <= it <= quarter_turn

// The date line counts as 180° west, so that each meridian has just one longitude.
pub type Longitude = Int where -half_turn <= it < half_turn

pub data Position { latitude: Latitude, longitude: Longitude }
