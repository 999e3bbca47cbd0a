import ./grid { max_size }
import ./sphere { degree }

// Returns the grid's columns, in the order that a 6 by 3 picture has them.
fn columns_around(centre: Longitude) -> List<Int> {
  row = List.filled_by(6, column => ppm.rgb(u8(column), 0, 0))
  Frame.around(centre, Grid { rows: 3 }).arrange(row).map(color => Int(color.red))
}

test "columns move whole from one end to the other" {
  expect columns_around(0) == [0, 1, 2, 3, 4, 5]
  expect columns_around(60 * degree) == [1, 2, 3, 4, 5, 0]
  expect columns_around(-60 * degree) == [5, 0, 1, 2, 3, 4]
  expect columns_around(-180 * degree) == [3, 4, 5, 0, 1, 2]
}

test "the middle is the nearest edge, or the eastern of two, also across the date line" {
  (centre, middle) = each(
    (30 * degree - 1, 0),
    (30 * degree, 60),
    (-30 * degree, 0),
    (-30 * degree - 1, -60),
    (150 * degree - 1, 120),
    (150 * degree, -180),
    (-150 * degree - 1, -180),
    (-150 * degree, -120),
  )
  expect Frame.around(centre, Grid { rows: 3 }).middle() == middle * degree
}

// The first edges are at 25.7142857…° and 51.4285714…° of size 7, and at 0.3515625° of size 512.
test "the middle is rounded to the nearest microdegree, and a half away from 0" {
  (rows, microdegrees) = each((7, 25_714_286), (7, 51_428_571), (512, 351_563))
  middle = each(1, -1) * microdegrees * microdegree
  expect Frame.around(middle, Grid { rows }).middle() == middle
}

test "a frame comes back from its middle, up to the largest size" {
  grid = Grid { rows: each(1, 7, 512, max_size - 1, max_size) }
  middle_column = each(0, 1, grid.rows / 2, grid.rows - 1, grid.rows, 2 * grid.rows - 1)
  frame = Frame { grid, middle_column }
  expect Frame.around(frame.middle(), grid) == frame
}
