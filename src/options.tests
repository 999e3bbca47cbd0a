// As a float, some of these are a little under their exact value, as 0.000249 is.
test "every fraction of six places is kept as it is" {
  for share in 0..=1_000_000 { expect to_share(F64(share) / 1e6) == share }
}

// Reads a number as it would be typed: so many millionths, and then more digits.
fn type_in(count: Int, more_digits: Str) -> F64 {
  "{count / 1_000_000}.{(count % 1_000_000).zero_pad(6)}{more_digits}".to_float()
    else panic("it's a number")
}

// Floats go wrong for only a few halves in a hundred, so each run tries a thousand in a row.
test "every option goes to the nearest millionth, up to 15 digits, and a half away from 0" (
  first: u32,
) {
  for next in Int(first)..Int(first) + 1000 {
    (share, north, east) = (next % 1_000_000, next % 90_000_000, next % 179_999_999)
    for (digits, added) in [("499999", 0), ("500000", 1), ("500001", 1)] {
      expect to_share(type_in(share, digits)) == share + added
      for sign in [1, -1] {
        (lat, lon) = (F64(sign) * type_in(north, digits), F64(sign) * type_in(east, digits))
        latitude = sign * (north + added) * sphere.microdegree
        longitude = sign * (east + added) * sphere.microdegree
        expect Position.from_degrees(lat, lon) == Position { latitude, longitude }
        expect sphere.longitude_from_degrees(lon) == longitude
      }
    }
  }
}
