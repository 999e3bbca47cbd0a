test "the axes" {
  expect Position { latitude: 0, longitude: 0 }.point() == vec3(1.0, 0.0, 0.0)
  expect Position { latitude: 0, longitude: 90_000_000 }.point() == vec3(0.0, 1.0, 0.0)
  expect Position { latitude: 90_000_000, longitude: 0 }.point() == vec3(0.0, 0.0, 1.0)
}

test "every position is on the unit sphere" (position: Position) {
  expect (position.point().length() - 1.0).abs() < 1e-12
}
