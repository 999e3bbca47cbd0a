import ./sphere { Latitude, Longitude, degree, microdegree }

test "the ground is level across the date line" (seed: u64, latitude: Latitude) {
  relief = Relief.new(seed)
  west = relief.height_at(Position { latitude, longitude: -180 * degree })
  east = relief.height_at(Position { latitude, longitude: 180 * degree - microdegree })
  expect (west - east).abs() <= 1
}

test "all meridians meet at one height at a pole" (seed: u64, longitude: Longitude) {
  relief = Relief.new(seed)
  pole: Latitude = each(90 * degree, -90 * degree)
  height = relief.height_at(Position { latitude: pole, longitude: 0 })
  expect relief.height_at(Position { latitude: pole, longitude }) == height

  beside_pole = Position { latitude: pole - pole.sign() * microdegree, longitude }
  expect (relief.height_at(beside_pole) - height).abs() <= 1
}

// Returns the total of the climbs and descents on the way from one position to the next, on each
// of 500 planets.
fn roughness(from: Position, to: Position) -> F64 {
  var total = 0
  for seed in 0..500 {
    relief = Relief.new(u64(seed))
    total += (relief.height_at(from) - relief.height_at(to)).abs()
  }

  F64(total)
}

test "a walk of one degree is as rough near a pole or the date line as elsewhere" {
  usual = roughness(
    Position { latitude: 0, longitude: 20 * degree },
    Position { latitude: 0, longitude: 21 * degree },
  )

  // A sixth of the way round a circle is as far as its radius.
  near_pole = roughness(
    Position { latitude: 89 * degree, longitude: 0 },
    Position { latitude: 89 * degree, longitude: 60 * degree },
  )
  over_date_line = roughness(
    Position { latitude: 0, longitude: 179_500_000 * microdegree },
    Position { latitude: 0, longitude: -179_500_000 * microdegree },
  )
  expect 0.8 < near_pole / usual < 1.25
  expect 0.8 < over_date_line / usual < 1.25
}

test "neighboring seeds give different planets" {
  position = Position { latitude: 10 * degree, longitude: 20 * degree }
  heights = List.filled_by(10, seed => Relief.new(u64(seed)).height_at(position))
  expect Set.of(heights).size == 10
}
