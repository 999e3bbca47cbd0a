test "the centres of a 4 by 2 map" {
  grid = Grid { rows: 2 }
  expect List.filled_by(4, column => grid.longitude_of(column))
    == [-135_000_000, -45_000_000, 45_000_000, 135_000_000]
  expect List.filled_by(2, row => grid.latitude_of(row)) == [45_000_000, -45_000_000]
}

test "the poles and the date line are in the outermost cells" (grid: Grid) {
  expect grid.cell_at(Position { latitude: 90_000_000, longitude: -180_000_000 })
    == Cell { column: 0, row: 0 }
  expect grid.cell_at(Position { latitude: -90_000_000, longitude: 179_999_999 })
    == Cell { column: 2 * grid.rows - 1, row: grid.rows - 1 }
}

test "a position on an edge is in the cell to its south and east" {
  grid = Grid { rows: 2 }
  expect grid.cell_at(Position { latitude: 0, longitude: 0 }) == Cell { column: 2, row: 1 }
  expect grid.cell_at(Position { latitude: 1, longitude: -1 }) == Cell { column: 1, row: 0 }
}

test "a column comes back from its longitude, up to the largest size" {
  grid = Grid { rows: each(1, 7, 512, max_size - 1, max_size) }
  column = each(0, 1, grid.rows - 1, grid.rows, 2 * grid.rows - 1)
  expect grid.column_at(grid.longitude_of(column)) == column
}
