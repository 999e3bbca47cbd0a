import ./sphere { Latitude, Longitude }

test "the ground is level across the date line" (seed: u64, latitude: Latitude) {
  relief = Relief.new(seed)
  west = relief.height_at(Position { latitude, longitude: -180_000_000 })
  east = relief.height_at(Position { latitude, longitude: 179_999_999 })
  expect (west - east).abs() <= 1
}

test "all meridians meet at one height at a pole" (seed: u64, longitude: Longitude) {
  relief = Relief.new(seed)
  pole: Latitude = each(90_000_000, -90_000_000)
  height = relief.height_at(Position { latitude: pole, longitude: 0 })
  expect relief.height_at(Position { latitude: pole, longitude }) == height

  beside_pole = Position { latitude: pole - pole.sign(), longitude }
  expect (relief.height_at(beside_pole) - height).abs() <= 1
}

// Returns the total of the climbs and descents on the way from one position to the next, on each
// of 500 planets.
fn roughness(from: Position, to: Position) -> F64 {
  var total = 0
  for seed in 0..500 {
    relief = Relief.new(u64(seed))
    total += (relief.height_at(from) - relief.height_at(to)).abs()
  }

  F64(total)
}

test "a walk of one degree is as rough near a pole or the date line as elsewhere" {
  usual = roughness(
    Position { latitude: 0, longitude: 20_000_000 },
    Position { latitude: 0, longitude: 21_000_000 },
  )

  // A sixth of the way round a circle is as far as its radius.
  near_pole = roughness(
    Position { latitude: 89_000_000, longitude: 0 },
    Position { latitude: 89_000_000, longitude: 60_000_000 },
  )
  over_date_line = roughness(
    Position { latitude: 0, longitude: 179_500_000 },
    Position { latitude: 0, longitude: -179_500_000 },
  )
  expect 0.8 < near_pole / usual < 1.25
  expect 0.8 < over_date_line / usual < 1.25
}

test "neighboring seeds give different planets" {
  position = Position { latitude: 10_000_000, longitude: 20_000_000 }
  heights = List.filled_by(10, seed => Relief.new(u64(seed)).height_at(position))
  expect Set.of(heights).size == 10
}
