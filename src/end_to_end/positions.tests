// Helpers that read the angles and positions in a legend.

// Reads a latitude or a longitude, such as "135 W".
pub fn to_degrees(angle: Str, positive: Str, negative: Str) -> F64 {
  [amount, side] = angle.words().list() else panic("an angle has two words")
  expect side == positive or side == negative
  (amount.to_float() else panic("a number")) * if side == positive { 1.0 } else { -1.0 }
}

// Reads a position, such as "15 N, 135 W".
pub fn to_lat_and_lon(position: Str) -> (F64, F64) {
  (lat, some(lon)) = position.cut_text(", ") else panic("a position has two angles")
  (to_degrees(lat, "N", "S"), to_degrees(lon, "E", "W"))
}

pub data ListedMass { number: Text, color: Text, lat: F64, lon: F64 }

pub fn listed_masses(legend: Str) -> List<ListedMass> {
  legend.lines().filter_map(line => {
    [number, color, _, lat, north, lon, east] = line.words().list() else return none
    position = to_lat_and_lon("{lat} {north} {lon} {east}")
    ListedMass { number, color, lat: position.0, lon: position.1 }
  })
}
