// What it means to walk over land. Only claims use this, so it says nothing of how walks are found.
import ./grid { Cell, Grid }
import ./strips { Strips }

// The first and last columns share a side too, at the date line.
pub spec fn share_a_side(grid: Grid, a: Cell, b: Cell) -> Bool {
  across = (a.column - b.column).abs()
  down = (a.row - b.row).abs()
  (across == 0 and down == 1) or (down == 0 and (across == 1 or across == grid.columns() - 1))
}

pub spec fn is_step(strips: Strips, a: Cell, b: Cell) -> Bool {
  strips.has(a) and strips.has(b) and share_a_side(strips.grid, a, b)
}

spec data Walk { cells: List<Cell> }

spec fn Walk.leads(self, strips: Strips, from: Cell, to: Cell) -> Bool {
  @cells.size > 0
    and @cells[0] == from
    and @cells[@cells.size - 1] == to
    and strips.has(from)
    and every i in 1..@cells.size { is_step(strips, @cells[i - 1], @cells[i]) }
}

pub spec fn can_walk(strips: Strips, from: Cell, to: Cell) -> Bool {
  opaque
  any walk: Walk { walk.leads(strips, from, to) }
}

proof fn by_walk(strips: Strips, from: Cell, to: Cell, walk: Walk) {
  require walk.leads(strips, from, to)
  claim can_walk(strips, from, to)
}

pub proof fn can_stay(strips: Strips, cell: Cell) {
  require strips.has(cell)
  claim can_walk(strips, cell, cell)

  by_walk(strips, cell, cell, Walk { cells: [cell] })
}

pub proof fn can_step(strips: Strips, a: Cell, b: Cell) {
  require is_step(strips, a, b)
  claim can_walk(strips, a, b)

  by_walk(strips, a, b, Walk { cells: [a, b] })
}

pub proof fn can_walk_back(strips: Strips, a: Cell, b: Cell) {
  claim if can_walk(strips, a, b) { can_walk(strips, b, a) }

  prove every walk: Walk {
    if walk.leads(strips, a, b) { can_walk(strips, b, a) }
  } by {
    by_walk(strips, b, a, Walk { cells: walk.cells.reversed() })
  }
}

pub proof fn can_walk_on(strips: Strips, a: Cell, b: Cell, c: Cell) {
  claim if can_walk(strips, a, b) and can_walk(strips, b, c) { can_walk(strips, a, c) }

  prove every first: Walk {
    if first.leads(strips, a, b) { not can_walk(strips, b, c) or can_walk(strips, a, c) }
  } by {
    prove every second: Walk {
      if second.leads(strips, b, c) { can_walk(strips, a, c) }
    } by {
      by_walk(strips, a, c, Walk { cells: first.cells + second.cells[1..] })
    }
  }
}

// What no step changes, no walk does.
pub proof fn walk_keeps(strips: Strips, from: Cell, to: Cell, value: fn(Cell) -> Int) {
  require every a: Cell {
    every b: Cell {
      if is_step(strips, a, b) { value(a) == value(b) }
    }
  }

  claim if can_walk(strips, from, to) { value(from) == value(to) }

  prove every walk: Walk {
    if walk.leads(strips, from, to) { value(from) == value(to) }
  } by {
    prove every i in 0..walk.cells.size { value(walk.cells[i]) == value(from) }
  }
}

pub proof fn can_walk_along_a_strip(strips: Strips, index: Int, cell: Cell) {
  require 0 <= index < strips.all.size and strips.all[index].has(cell)
  claim can_walk(strips, strips.all[index].first_cell(), cell)
  decreases cell.column - strips.all[index].start

  if cell.column == strips.all[index].start {
    can_stay(strips, cell)
  } else {
    spec west = Cell { column: cell.column - 1, row: cell.row }
    can_walk_along_a_strip(strips, index, west)
    can_step(strips, west, cell)
    can_walk_on(strips, strips.all[index].first_cell(), west, cell)
  }
}
