// The equirectangular grid, which divides the sphere into one cell for each pixel of the map.
// This file has the cells' coordinates, and areas.stet has their areas.
part areas, proofs/grid

import ./sphere { Latitude, Longitude, Position, full_turn, half_turn, microdegree, quarter_turn }

// At this size a cell is two microdegrees across. In a smaller cell, the centre could round to a
// whole microdegree that belongs to its neighbor.
pub const max_size = 90_000_000

pub type ImageSize = Int where 1 <= it <= max_size

// Row 0 touches the north pole, and column 0 begins at 180° west.
pub data Grid { rows: ImageSize }
pub data Cell { column: Int, row: Int }

pub fn Grid.columns(self) -> Int {
  // A cell spans as many degrees across as down. The other claims rely on this count.
  claim result * half_turn == @rows * full_turn

  2 * @rows
}

pub fn Grid.has(self, cell: Cell) -> Bool {
  0 <= cell.column < @columns() and 0 <= cell.row < @rows
}

// Returns the longitude of the column's centre, rounded west to a whole microdegree.
pub fn Grid.longitude_of(self, column: Int) -> Longitude {
  require 0 <= column < @columns()
  claim 0
    <= (2 * column + 1) * half_turn - (result + half_turn) * @columns()
    < microdegree * @columns()
  claim result % microdegree == 0

  (2 * column + 1) * (half_turn / microdegree) / @columns() * microdegree - half_turn
}

// Returns the latitude of the row's centre, rounded north to a whole microdegree.
pub fn Grid.latitude_of(self, row: Int) -> Latitude {
  require 0 <= row < @rows
  claim 0 <= (2 * row + 1) * quarter_turn - (quarter_turn - result) * @rows < microdegree * @rows
  claim result % microdegree == 0

  quarter_turn - (2 * row + 1) * (quarter_turn / microdegree) / @rows * microdegree
}

// A column includes its western edge.
pub fn Grid.column_at(self, longitude: Longitude) -> Int {
  claim 0 <= result < @columns()
  claim result * full_turn <= (longitude + half_turn) * @columns() < (result + 1) * full_turn

  Int(i128(longitude + half_turn) * @columns() / full_turn)
}

// A row includes its northern edge, and the last one includes the south pole as well.
pub fn Grid.row_at(self, latitude: Latitude) -> Int {
  claim 0 <= result < @rows
  claim result * half_turn <= (quarter_turn - latitude) * @rows <= (result + 1) * half_turn
  claim (quarter_turn - latitude) * @rows < (result + 1) * half_turn or latitude == -quarter_turn

  if latitude == -quarter_turn { return @rows - 1 }
  Int(i128(quarter_turn - latitude) * @rows / half_turn)
}

pub fn Grid.cell_at(self, position: Position) -> Cell {
  claim @has(result)
  claim result.column == @column_at(position.longitude) and result.row == @row_at(position.latitude)

  Cell { column: @column_at(position.longitude), row: @row_at(position.latitude) }
}

pub fn Grid.centre_of(self, cell: Cell) -> Position {
  require @has(cell)
  claim never panics
  claim @cell_at(result) == cell

  Position { latitude: @latitude_of(cell.row), longitude: @longitude_of(cell.column) }
}

pub proof fn column_survives_round_trip(grid: Grid, column: Int) {
  require 0 <= column < grid.columns()

  claim grid.column_at(grid.longitude_of(column)) == column
}
