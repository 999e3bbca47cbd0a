// The map's land, as unbroken strips along its rows. A large map has far fewer strips than cells,
// so all of them fit in memory.
part proofs/strips

import parallel
import ./grid { Cell, Grid, area_of_a_span, areas_add_up, no_cells_no_area }
import ./planet { Planet }

// The cells of a row from column `start`, up to but not including column `end`.
pub data Strip { row: Int, start: Int, end: Int }

pub fn Strip.first_cell(self) -> Cell { Cell { column: @start, row: @row } }

pub fn Strip.has(self, cell: Cell) -> Bool { cell.row == @row and @start <= cell.column < @end }

// Returns the area that the strips cover.
pub fn area_of(strips: [Strip], grid: Grid) -> Int {
  proved require every strip in strips { strip.fits(grid) }
  proved require are_in_order(strips)
  claim result == grid.area_where(cell => cover(strips, cell))

  var area = 0
  for at, strip in strips {
    invariant area == strips[..at].sum(done => exact_area(done, grid))

    area += grid.cell_area(strip.row) * (strip.end - strip.start)
  }

  proof area_of_strips(grid, strips)
  area
}

// Whether the whole strip comes before the cell in reading order.
fn Strip.is_before(self, cell: Cell) -> Bool {
  @row < cell.row or (@row == cell.row and @end <= cell.column)
}

// The strips are in reading order. Land that crosses the date line is a strip on each side of it.
pub type Strips { pub readonly grid: Grid, pub readonly all: List<Strip> }
  claim every strip in @all { strip.fits(@grid) }
  claim are_in_order(@all)

pub spec fn Strip.fits(self, grid: Grid) -> Bool {
  0 <= @row < grid.rows and 0 <= @start < @end <= grid.columns()
}

pub spec fn are_in_order(strips: [Strip]) -> Bool {
  every j in 0..strips.size {
    every i in 0..j { strips[i].is_before(strips[j].first_cell()) }
  }
}

pub spec fn cover(strips: [Strip], cell: Cell) -> Bool {
  any strip in strips { strip.has(cell) }
}

pub spec fn Strips.has(self, cell: Cell) -> Bool { cover(@all, cell) }

pub fn Strips.of(planet: Planet) -> Strips {
  claim result.grid == planet.grid
  claim every cell: Cell {
    result.has(cell) == (planet.grid.has(cell) and planet.is_land(cell))
  }

  grid = planet.grid
  Strips.where_true(grid, cell => planet.terrain_at(grid.centre_of(cell)).is_land)
}

pub fn Strips.where_true(grid: Grid, is_land: pure fn(Cell) -> Bool) -> Strips {
  claim result.grid == grid
  claim every cell: Cell { result.has(cell) == (grid.has(cell) and is_land(cell)) }

  var all = List<Strip>()
  for row in 0..grid.rows {
    invariant every strip in all { strip.fits(grid) and strip.row < row }
    invariant every cell: Cell {
      cover(all, cell) == (grid.has(cell) and cell.row < row and is_land(cell))
    }

    land = parallel.filled_by(grid.columns(), column => is_land(Cell { column, row }))
    all.append(strips_in_row(row, land))
  }

  Strips { grid, all }
}

fn strips_in_row(row: Int, land: [Bool]) -> List<Strip> {
  claim every strip in result {
    strip.row == row and 0 <= strip.start < strip.end <= land.size
  }

  claim are_in_order(result)
  claim every column, is_land in land { cover(result, Cell { column, row }) == is_land }

  var strips = List<Strip>()
  for column, is_land in land {
    invariant every strip in strips { strip.row == row and 0 <= strip.start < strip.end <= column }
    invariant are_in_order(strips)
    invariant every done in 0..column { cover(strips, Cell { column: done, row }) == land[done] }
    invariant if column > 0 and land[column - 1] {
      strips.size > 0 and strips[strips.size - 1].end == column
    }

    if not is_land { continue }

    if column > 0 and land[column - 1] {
      strips[strips.size - 1].end += 1
    } else {
      strips.push(Strip { row, start: column, end: column + 1 })
    }
  }

  strips
}

// Returns the index of the strip that has the cell, or none if it isn't land.
pub fn Strips.index_at(self, cell: Cell) -> Size? {
  claim never panics
  claim if result is some(index) { index < @all.size }
  claim every index, strip in @all { strip.has(cell) == (result == index) }

  index = @all.partition_point(strip => strip.is_before(cell))
  if index < @all.size and @all[index].has(cell) { index } else { none }
}
