import ./grid { Cell, Grid }
import ./sphere { Latitude, degree, microdegree }

fn view_from(latitude: F64, longitude: F64, size: ImageSize) -> View {
  View.new(Position.from_degrees(latitude, longitude), size)
}

fn outline(size: ImageSize) -> List<Text> {
  view = view_from(0.0, 0.0, size)
  List.filled_by(size, y => {
    List.filled_by(size, x => if view.position_under(x, y) is none { "." } else { "#" }).join("")
  })
}

test "the shapes of small disks" {
  expect outline(1) == ["#"]
  expect outline(4) == [".##.", "####", "####", ".##."]
  expect outline(7) == ["..###..", ".#####.", "#######", "#######", "#######", ".#####.", "..###.."]
}

test "the middle pixel shows the position that's faced" (facing: Position) {
  found = View.new(facing, 101).position_under(50, 50) else panic("the middle is on the disk")
  expect (found.point() - facing.point()).length() < 1e-9
}

test "the pole in the middle of a globe is at longitude 0, however the globe is turned" (
  longitude: Longitude,
) {
  pole: Latitude = each(90 * degree, -90 * degree)
  size: ImageSize = each(1, 33, grid.max_size - 1)
  view = View.new(Position { latitude: pole, longitude }, size)
  expect view.position_under(size / 2, size / 2) == Position { latitude: pole, longitude: 0 }
}

test "north is up and east is to the right" {
  // These pixels are 4/5 of the radius from the middle, and asin(0.8) is 53.130102354156°.
  view = view_from(0.0, 10.0, 5)
  expect view.position_under(2, 0)
    == Position { latitude: 53_130_102_354_156, longitude: 10 * degree }
  expect view.position_under(4, 2) == Position { latitude: 0, longitude: 63_130_102_354_156 }
}

// These are the textbook formulas from the sphere to the image (Snyder, 20-3 to 20-5), which is the
// opposite way to the code's.
test "in any view, a pixel's position is on the near side and projects onto its centre" (
  facing: Position,
) {
  size: ImageSize = each(2, 7, 12)
  view = View.new(facing, size)
  tilt = (F64(facing.latitude) / F64(degree)).to_radians()
  for y in 0..size {
    for x in 0..size {
      position = view.position_under(x, y) else continue
      north = (F64(position.latitude) / F64(degree)).to_radians()
      east = (F64(position.longitude - facing.longitude) / F64(degree)).to_radians()
      right = north.cos() * east.sin()
      up = tilt.cos() * north.sin() - tilt.sin() * north.cos() * east.cos()
      toward = tilt.sin() * north.sin() + tilt.cos() * north.cos() * east.cos()

      // A trillionth of a degree is 1.75e-14 radii.
      expect (right - (F64(2 * x + 1) / F64(size) - 1.0)).abs() < 1.75e-14
      expect (up - (1.0 - F64(2 * y + 1) / F64(size))).abs() < 1.75e-14
      expect toward > 0.0
    }
  }
}

fn cell_under(view: View, x: Int, y: Int) -> Cell {
  Grid { rows: view.size }.cell_at(view.position_under(x, y) else panic("it's on the disk"))
}

// Rounding errors are at their worst near a pole, so some of these views have one near the middle.
test "a globe that faces an edge between columns shows the eastern one, all the way down" (
  latitude: Latitude,
  edge: u16,
) {
  size: ImageSize = each(3, 45, 1125)
  column = Int(edge) % (2 * size)
  north = each(F64(latitude / microdegree) / 1e6, 89.999999, -89.999, 36.869898)
  view = view_from(north, 180.0 * F64(column) / F64(size) - 180.0, size)
  for y in 0..size {
    if north.abs() == 90.0 and y == size / 2 { continue }  // The pole has a test of its own.

    // Beyond a pole, it's the opposite meridian.
    is_beyond = (north + (1.0 - F64(2 * y + 1) / F64(size)).asin().to_degrees()).abs() > 90.0
    expect cell_under(view, size / 2, y).column
      == (if is_beyond { column + size } else { column }) % (2 * size)
  }
}

test "other points that are right on an edge are in the cell to their south and east" {
  // These are at 30° N and 30° S, where the second row and the fourth end.
  level = view_from(0.0, each(0.0, 12.345678, -150.0), 6)
  x = each(0..6)
  expect cell_under(level, x, 1).row == 2 and cell_under(level, x, 4).row == 4

  // From above, the diagonals are at 45° and 135°, west and east.
  above = view_from(90.0, 0.0, 4)
  expect [(1, 1), (1, 2), (2, 2), (2, 1)].map(
    ((across, down)) => cell_under(above, across, down).column
  ) == [1, 3, 5, 7]
}

test "the top of a northern view shows the far side of the pole" {
  expect view_from(60.0, 10.0, 5).position_under(2, 0)
    == Position { latitude: 66_869_897_645_844, longitude: -170 * degree }
}

test "the rim of the largest disk" (facing: Position) {
  view = View.new(facing, grid.max_size)
  expect view.position_under(0, grid.max_size / 2) is not none
  expect view.position_under(grid.max_size - 1, grid.max_size - 1) is none
}
