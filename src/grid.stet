// The equirectangular grid, which divides the sphere into one cell for each pixel of the map.
part proofs/grid

import ./sphere { Latitude, Longitude, Position, full_turn, half_turn, microdegree, quarter_turn }

// At this size a cell is two microdegrees across. In a smaller cell, the centre could round to a
// whole microdegree that belongs to its neighbor.
pub const max_size = 90_000_000

pub type ImageSize = Int where 1 <= it <= max_size

// Row 0 touches the north pole, and column 0 begins at 180° west.
pub data Grid { rows: ImageSize }
pub data Cell { column: Int, row: Int }

pub fn Grid.columns(self) -> Int { 2 * @rows }

pub fn Grid.has(self, cell: Cell) -> Bool {
  0 <= cell.column < @columns() and 0 <= cell.row < @rows
}

// Returns the longitude of the column's centre, rounded west to a whole microdegree.
pub fn Grid.longitude_of(self, column: Int) -> Longitude {
  require 0 <= column < @columns()
  claim 0
    <= (2 * column + 1) * half_turn - (result + half_turn) * @columns()
    < microdegree * @columns()
  claim result % microdegree == 0

  (2 * column + 1) * (half_turn / microdegree) / @columns() * microdegree - half_turn
}

// Returns the latitude of the row's centre, rounded north to a whole microdegree.
pub fn Grid.latitude_of(self, row: Int) -> Latitude {
  require 0 <= row < @rows
  claim 0 <= (2 * row + 1) * quarter_turn - (quarter_turn - result) * @rows < microdegree * @rows
  claim result % microdegree == 0

  quarter_turn - (2 * row + 1) * (quarter_turn / microdegree) / @rows * microdegree
}

// A column includes its western edge.
pub fn Grid.column_at(self, longitude: Longitude) -> Int {
  claim 0 <= result < @columns()
  claim result * full_turn <= (longitude + half_turn) * @columns() < (result + 1) * full_turn

  Int(i128(longitude + half_turn) * @columns() / full_turn)
}

// A row includes its northern edge, and the last one includes the south pole as well.
pub fn Grid.row_at(self, latitude: Latitude) -> Int {
  claim 0 <= result < @rows
  claim result * half_turn <= (quarter_turn - latitude) * @rows <= (result + 1) * half_turn
  claim (quarter_turn - latitude) * @rows < (result + 1) * half_turn or latitude == -quarter_turn

  if latitude == -quarter_turn { return @rows - 1 }
  Int(i128(quarter_turn - latitude) * @rows / half_turn)
}

pub fn Grid.cell_at(self, position: Position) -> Cell {
  claim @has(result)
  claim result.column == @column_at(position.longitude) and result.row == @row_at(position.latitude)

  Cell { column: @column_at(position.longitude), row: @row_at(position.latitude) }
}

pub fn Grid.centre_of(self, cell: Cell) -> Position {
  require @has(cell)
  claim never panics
  claim @cell_at(result) == cell

  Position { latitude: @latitude_of(cell.row), longitude: @longitude_of(cell.column) }
}

// Returns the surface area of each cell in a row, in a unit that depends on the grid. It's rounded
// up so that every cell counts, and the unit keeps the total of the largest grid within an Int.
pub fn Grid.cell_area(self, row: Int) -> Size {
  require 0 <= row < @rows

  area = sphere.direction(@latitude_of(row)).x * F64(1 << 34) / F64(@rows)
  area.ceil().to_int(1, 1 << 34) else panic("no row is centred on a pole")
}

pub fn Grid.surface_area(self) -> Int {
  claim result == @total_area() and result > 0

  var area = 0
  for row in 0..@rows {
    proof area_of_a_span(self, row, 2 * @rows, 0, 2 * @rows, _ => true)
    area += @cell_area(row) * @columns()
  }

  area
}

// This is for claims, whose sums need a value even from a call that panics. That value is none.
pub fn Grid.known_area(self, row: Int) -> Size? { @cell_area(row) }

// The area of the cells that count, among the first `columns` of a row.
pub spec fn Grid.area_in_row(self, row: Int, columns: Int, counts: fn(Cell) -> Bool) -> Int {
  if not (0 <= row < @rows and 0 < columns <= 2 * @rows) { return 0 }

  area = if counts(Cell { column: columns - 1, row }) { @known_area(row) else 0 } else { 0 }
  @area_in_row(row, columns - 1, counts) + area
}

// The area of the cells that count, in the first `rows` rows.
pub spec fn Grid.area_in_rows(self, rows: Int, counts: fn(Cell) -> Bool) -> Int {
  if rows <= 0 { return 0 }
  @area_in_rows(rows - 1, counts) + @area_in_row(rows - 1, 2 * @rows, counts)
}

// The area of all the cells that count.
pub spec fn Grid.area_where(self, counts: fn(Cell) -> Bool) -> Int { @area_in_rows(@rows, counts) }

pub spec fn Grid.total_area(self) -> Int { @area_where(_ => true) }

// Two tests that agree on every cell give the same area.
pub proof fn same_cells_same_area(grid: Grid, a: fn(Cell) -> Bool, b: fn(Cell) -> Bool) {
  require every cell: Cell {
    if grid.has(cell) { a(cell) == b(cell) }
  }

  claim grid.area_where(a) == grid.area_where(b)

  same_in_rows(grid, grid.rows, a, b)
}

proof fn same_in_rows(grid: Grid, rows: Int, a: fn(Cell) -> Bool, b: fn(Cell) -> Bool) {
  require every cell: Cell {
    if grid.has(cell) { a(cell) == b(cell) }
  }

  claim grid.area_in_rows(rows, a) == grid.area_in_rows(rows, b)

  if rows > 0 {
    same_in_rows(grid, rows - 1, a, b)
    same_in_row(grid, rows - 1, 2 * grid.rows, a, b)
  }
}

proof fn same_in_row(grid: Grid, row: Int, columns: Int, a: fn(Cell) -> Bool, b: fn(Cell) -> Bool) {
  require every cell: Cell {
    if grid.has(cell) { a(cell) == b(cell) }
  }

  claim grid.area_in_row(row, columns, a) == grid.area_in_row(row, columns, b)

  if columns > 0 { same_in_row(grid, row, columns - 1, a, b) }
}

pub proof fn column_survives_round_trip(grid: Grid, column: Int) {
  require 0 <= column < grid.columns()

  claim grid.column_at(grid.longitude_of(column)) == column
}
