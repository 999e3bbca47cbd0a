// What it means to walk over land. Only claims use this, so it says nothing of how walks are found.
import ./grid { Cell, Grid }
import ./strips { Strips }

// The first and last columns share a side too, at the date line.
pub spec fn share_a_side(grid: Grid, a: Cell, b: Cell) -> Bool {
  across = (a.column - b.column).abs()
  down = (a.row - b.row).abs()
  (across == 0 and down == 1) or (down == 0 and (across == 1 or across == 2 * grid.rows - 1))
}

pub spec fn is_step(land: Strips, a: Cell, b: Cell) -> Bool {
  land.has(a) and land.has(b) and share_a_side(land.grid, a, b)
}

spec data Walk { cells: List<Cell> }

spec fn Walk.leads(self, land: Strips, from: Cell, to: Cell) -> Bool {
  @cells.size > 0
    and @cells[0] == from
    and @cells[@cells.size - 1] == to
    and land.has(from)
    and every i in 1..@cells.size { is_step(land, @cells[i - 1], @cells[i]) }
}

pub spec fn can_walk(land: Strips, from: Cell, to: Cell) -> Bool {
  opaque
  any walk: Walk { walk.leads(land, from, to) }
}

proof fn by_walk(land: Strips, from: Cell, to: Cell, walk: Walk) {
  require walk.leads(land, from, to)
  claim can_walk(land, from, to)
}

pub proof fn can_stay(land: Strips, cell: Cell) {
  require land.has(cell)
  claim can_walk(land, cell, cell)

  by_walk(land, cell, cell, Walk { cells: [cell] })
}

pub proof fn can_step(land: Strips, a: Cell, b: Cell) {
  require is_step(land, a, b)
  claim can_walk(land, a, b)

  by_walk(land, a, b, Walk { cells: [a, b] })
}

pub proof fn can_walk_back(land: Strips, a: Cell, b: Cell) {
  claim if can_walk(land, a, b) { can_walk(land, b, a) }

  prove every walk: Walk {
    if walk.leads(land, a, b) { can_walk(land, b, a) }
  } by {
    by_walk(land, b, a, Walk { cells: walk.cells.reversed() })
  }
}

pub proof fn can_walk_on(land: Strips, a: Cell, b: Cell, c: Cell) {
  claim if can_walk(land, a, b) and can_walk(land, b, c) { can_walk(land, a, c) }

  prove every first: Walk {
    if first.leads(land, a, b) { not can_walk(land, b, c) or can_walk(land, a, c) }
  } by {
    prove every second: Walk {
      if second.leads(land, b, c) { can_walk(land, a, c) }
    } by {
      by_walk(land, a, c, Walk { cells: first.cells + second.cells[1..] })
    }
  }
}

// What no step changes, no walk does.
pub proof fn walk_keeps(land: Strips, from: Cell, to: Cell, value: fn(Cell) -> Int) {
  require every a: Cell {
    every b: Cell {
      if is_step(land, a, b) { value(a) == value(b) }
    }
  }

  claim if can_walk(land, from, to) { value(from) == value(to) }

  prove every walk: Walk {
    if walk.leads(land, from, to) { value(from) == value(to) }
  } by {
    prove every i in 0..walk.cells.size { value(walk.cells[i]) == value(from) }
  }
}

pub proof fn can_walk_along_a_strip(land: Strips, index: Int, cell: Cell) {
  require 0 <= index < land.all.size and land.all[index].has(cell)
  claim can_walk(land, land.all[index].first_cell(), cell)
  decreases cell.column - land.all[index].start

  if cell.column == land.all[index].start {
    can_stay(land, cell)
  } else {
    spec west = Cell { column: cell.column - 1, row: cell.row }
    can_walk_along_a_strip(land, index, west)
    can_step(land, west, cell)
    can_walk_on(land, land.all[index].first_cell(), west, cell)
  }
}
