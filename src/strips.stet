// The map's land, as unbroken strips along its rows. A large map has far fewer strips than cells,
// so all of them fit in memory.
import parallel
import ./grid { Cell, Grid }
import ./planet { Planet }

// The cells of a row from column `start`, up to but not including column `end`.
pub data Strip { row: Int, start: Int, end: Int }

pub fn Strip.first_cell(self) -> Cell { Cell { column: @start, row: @row } }

pub fn Strip.has(self, cell: Cell) -> Bool { cell.row == @row and @start <= cell.column < @end }

pub fn Strip.area(self, grid: Grid) -> Int { grid.cell_area(@row) * (@end - @start) }

// Whether the whole strip comes before the cell in reading order.
fn Strip.is_before(self, cell: Cell) -> Bool {
  @row < cell.row or (@row == cell.row and @end <= cell.column)
}

// The strips are in reading order. Land that crosses the date line is a strip on each side of it.
pub type Strips { pub readonly grid: Grid, pub readonly all: List<Strip> }

pub fn Strips.of(planet: Planet) -> Strips {
  grid = planet.grid
  Strips.of_rows(grid, row => parallel.filled_by(grid.columns(), column => {
    planet.terrain_at(grid.centre_of(Cell { column, row })).is_land
  }))
}

// `land_in_row` says which of a row's cells are land.
pub fn Strips.of_rows(grid: Grid, land_in_row: fn(Int) -> List<Bool>) -> Strips {
  var all = List<Strip>()
  for row in 0..grid.rows { all.append(strips_in_row(row, land_in_row(row))) }
  Strips { grid, all }
}

fn strips_in_row(row: Int, land: [Bool]) -> List<Strip> {
  var strips = List<Strip>()
  for column, is_land in land {
    if not is_land { continue }

    if column > 0 and land[column - 1] {
      strips[strips.size - 1].end += 1
    } else {
      strips.push(Strip { row, start: column, end: column + 1 })
    }
  }

  strips
}

// Returns the index of the strip that has the cell, or none if it isn't land.
pub fn Strips.index_at(self, cell: Cell) -> Size? {
  index = @all.partition_point(strip => strip.is_before(cell))
  if index < @all.size and @all[index].has(cell) { index } else { none }
}
