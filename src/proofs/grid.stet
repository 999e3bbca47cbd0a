// Lemmas about adding up the areas of cells.
part of grid

// Two tests that agree on every cell give the same area.
pub proof fn same_cells_same_area(grid: Grid, a: fn(Cell) -> Bool, b: fn(Cell) -> Bool) {
  require every cell: Cell {
    if grid.has(cell) { a(cell) == b(cell) }
  }

  claim grid.area_where(a) == grid.area_where(b)

  same_in_rows(grid, grid.rows, a, b)
}

proof fn same_in_rows(grid: Grid, rows: Int, a: fn(Cell) -> Bool, b: fn(Cell) -> Bool) {
  require every cell: Cell {
    if grid.has(cell) { a(cell) == b(cell) }
  }

  claim grid.area_in_rows(rows, a) == grid.area_in_rows(rows, b)

  if rows > 0 {
    same_in_rows(grid, rows - 1, a, b)
    same_in_row(grid, rows - 1, grid.columns(), a, b)
  }
}

proof fn same_in_row(grid: Grid, row: Int, columns: Int, a: fn(Cell) -> Bool, b: fn(Cell) -> Bool) {
  require every cell: Cell {
    if grid.has(cell) { a(cell) == b(cell) }
  }

  claim grid.area_in_row(row, columns, a) == grid.area_in_row(row, columns, b)

  if columns > 0 { same_in_row(grid, row, columns - 1, a, b) }
}

// If the cells that count are split in two, so is their area.
pub proof fn areas_add_up(
  grid: Grid,
  rows: Int,
  a: fn(Cell) -> Bool,
  b: fn(Cell) -> Bool,
  both: fn(Cell) -> Bool,
) {
  require every cell: Cell {
    both(cell) == (a(cell) or b(cell)) and not (a(cell) and b(cell))
  }

  claim grid.area_in_rows(rows, both) == grid.area_in_rows(rows, a) + grid.area_in_rows(rows, b)

  if rows > 0 {
    areas_add_up(grid, rows - 1, a, b, both)
    add_up_in_row(grid, rows - 1, grid.columns(), a, b, both)
  }
}

proof fn add_up_in_row(
  grid: Grid,
  row: Int,
  columns: Int,
  a: fn(Cell) -> Bool,
  b: fn(Cell) -> Bool,
  both: fn(Cell) -> Bool,
) {
  require every cell: Cell {
    both(cell) == (a(cell) or b(cell)) and not (a(cell) and b(cell))
  }

  claim grid.area_in_row(row, columns, both)
    == grid.area_in_row(row, columns, a) + grid.area_in_row(row, columns, b)

  if columns > 0 { add_up_in_row(grid, row, columns - 1, a, b, both) }
}

// In this row, the cells that count are those from `start` up to `end`.
pub proof fn area_of_a_span(
  grid: Grid,
  row: Int,
  columns: Int,
  start: Int,
  end: Int,
  counts: fn(Cell) -> Bool,
) {
  require 0 <= row < grid.rows and 0 <= columns <= grid.columns() and 0 <= start <= end
  require every column in 0..columns { counts(Cell { column, row }) == (start <= column < end) }
  claim grid.area_in_row(row, columns, counts)
    == (grid.known_area(row) else 0) * (min(end, columns) - min(start, columns))

  if columns > 0 { area_of_a_span(grid, row, columns - 1, start, end, counts) }
}

pub proof fn no_cells_no_area(grid: Grid, rows: Int, counts: fn(Cell) -> Bool) {
  require every cell: Cell { not counts(cell) }
  claim grid.area_in_rows(rows, counts) == 0

  if rows > 0 { no_cells_no_area(grid, rows - 1, counts) }
}
