test "the axes" {
  expect Position { latitude: 0, longitude: 0 }.point() == vec3(1.0, 0.0, 0.0)
  expect Position { latitude: 0, longitude: 90 * degree }.point() == vec3(0.0, 1.0, 0.0)
  expect Position { latitude: 90 * degree, longitude: 0 }.point() == vec3(0.0, 0.0, 1.0)
}

test "every position is on the unit sphere" (position: Position) {
  expect (position.point().length() - 1.0).abs() < 1e-12
}

test "a position comes back from its point" (position: Position) {
  found = Position.of(position.point())
  expect found.latitude == position.latitude

  // At a pole, every longitude is the same point.
  expect found.longitude == position.longitude or position.latitude.abs() == quarter_turn
}

test "180° east is 180° west" {
  expect Position.from_degrees(0.0, 180.0) == Position.from_degrees(0.0, -180.0)
}
