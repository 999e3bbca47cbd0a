import ./sphere { degree }

test "the centres of a 4 by 2 map" {
  grid = Grid { rows: 2 }
  expect List.filled_by(4, column => grid.longitude_of(column))
    == [-135 * degree, -45 * degree, 45 * degree, 135 * degree]
  expect List.filled_by(2, row => grid.latitude_of(row)) == [45 * degree, -45 * degree]
}

test "the poles and the date line are in the outermost cells" (grid: Grid) {
  expect grid.cell_at(Position { latitude: 90 * degree, longitude: -180 * degree })
    == Cell { column: 0, row: 0 }
  expect grid.cell_at(Position { latitude: -90 * degree, longitude: 180 * degree - 1 })
    == Cell { column: 2 * grid.rows - 1, row: grid.rows - 1 }
}

test "a position on an edge is in the cell to its south and east" {
  grid = Grid { rows: 2 }
  expect grid.cell_at(Position { latitude: 0, longitude: 0 }) == Cell { column: 2, row: 1 }
  expect grid.cell_at(Position { latitude: 1, longitude: -1 }) == Cell { column: 1, row: 0 }
}

test "a column comes back from its longitude, up to the largest size" {
  grid = Grid { rows: each(1, 7, 512, max_size - 1, max_size) }
  column = each(0, 1, grid.rows - 1, grid.rows, 2 * grid.rows - 1)
  expect grid.column_at(grid.longitude_of(column)) == column
}

test "half of the surface is within 30° of the equator" {
  grid = Grid { rows: each(6, 600, 60_000) }
  areas = List.filled_by(grid.rows, row => grid.cell_area(row))
  tropics = areas[grid.rows / 3..2 * grid.rows / 3].sum()
  expect (F64(tropics) / F64(areas.sum()) - 0.5).abs() < 1e-5
}

test "the cells at the poles have some area, and the total fits an Int" (grid: Grid) {
  expect grid.cell_area(0) > 0 and grid.cell_area(grid.rows - 1) > 0
  expect grid.cell_area(grid.rows / 2).checked_mul(grid.rows * grid.columns()) is not none
}
