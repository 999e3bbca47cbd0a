// Joins the strips of land into regions, each of which is all that can be reached on foot.
part proofs/regions

import graph { UnionFind }
import ./grid { Cell, Grid }
import ./strips { Strip, Strips, are_in_order, cover }
import ./walks { can_walk, is_step }

// A region's label is the index of its first strip, so labels go by reading order.
pub type Label = Size

// There's a label for each strip.
pub type Regions { pub readonly strips: Strips, labels: List<Label> }
  claim @labels.size == @strips.all.size
  claim every a in 0..@labels.size {
    every b in 0..@labels.size {
      if @labels[a] == @labels[b] { are_linked(@strips, a, b) }
    }
  }

  claim every a in 0..@labels.size {
    every b in 0..@labels.size {
      if touches(@strips, a, b) { @labels[a] == @labels[b] }
    }
  }

// There's a walk between the strips that have these indexes.
spec fn are_linked(strips: Strips, a: Int, b: Int) -> Bool {
  0 <= a < strips.all.size
    and 0 <= b < strips.all.size
    and can_walk(strips, strips.all[a].first_cell(), strips.all[b].first_cell())
}

// Strip b is to the west, north or south of strip a's first cell.
spec fn touches(strips: Strips, a: Int, b: Int) -> Bool {
  0 <= a < strips.all.size and 0 <= b < strips.all.size and any side in 0..3 {
    strips.all[b].has(west_north_and_south(strips.grid, strips.all[a].first_cell())[side])
  }
}

// Wherever two strips share a side, one of them does so at its first cell. So it's enough to look
// around each strip's first cell.
pub fn Regions.of(take strips: Strips) -> Regions {
  claim identical(result.strips, old strips)

  var sets = UnionFind.new()
  prove every a in 0..strips.all.size { are_linked(strips, a, a) } by {
    walks.can_walk_along_a_strip(strips, a, strips.all[a].first_cell())
  }

  for index, strip in strips.all {
    // No set has strips that can't reach each other.
    invariant joins_only_linked(strips, sets)

    // Each strip that's done is in one set with those that it touches.
    invariant every a in 0..index {
      every b in 0..strips.all.size {
        if touches(strips, a, b) { sets.smallest_in_set(a) == sets.smallest_in_set(b) }
      }
    }

    neighbors = west_north_and_south(strips.grid, strip.first_cell())
    for side, neighbor in neighbors {
      invariant joins_only_linked(strips, sets)
      invariant every a in 0..index {
        every b in 0..strips.all.size {
          if touches(strips, a, b) { sets.smallest_in_set(a) == sets.smallest_in_set(b) }
        }
      }

      invariant every done in 0..side {
        every b, other in strips.all {
          if other.has(neighbors[done]) { sets.smallest_in_set(index) == sets.smallest_in_set(b) }
        }
      }

      other = strips.index_at(neighbor) else continue
      proof touching_links_all(strips, index, other)
      _ = sets.union(index, other)
    }
  }

  labels = sets.labels(strips.all.size)
  Regions { strips, labels }
}

// Going west crosses the date line. Going over a pole leaves the grid, where there's no land.
fn west_north_and_south(grid: Grid, cell: Cell) -> [Cell; 3] {
  west = if cell.column == 0 { grid.columns() - 1 } else { cell.column - 1 }
  [
    Cell { column: west, row: cell.row },
    Cell { column: cell.column, row: cell.row - 1 },
    Cell { column: cell.column, row: cell.row + 1 },
  ]
}

// Returns the label of the region that has the cell, or none if it isn't land.
pub fn Regions.label_at(self, cell: Cell) -> Label? {
  claim never panics
  claim (result is not none) == @strips.has(cell)
  claim every index, strip in @strips.all {
    if strip.has(cell) { result == @labels[index] }
  }

  @labels[try @strips.index_at(cell)]
}

// Two land cells have the same label exactly when there's a walk from one to the other.
pub proof fn regions_are_what_walking_reaches(regions: Regions, from: Cell, to: Cell) {
  require regions.strips.has(from) and regions.strips.has(to)
  claim (regions.label_at(from) == regions.label_at(to)) == can_walk(regions.strips, from, to)

  spec strips = regions.strips

  // No step changes the label, so no walk does.
  prove every a: Cell {
    every b: Cell {
      if is_step(strips, a, b) { regions.label_at(a) == regions.label_at(b) }
    }
  } by {
    step_keeps_label(regions, a, b)
  }

  walks.walk_keeps(strips, from, to, cell => regions.label_at(cell) else 0)

  // With one label, there's a walk by way of the first cells of the two strips.
  if strips.index_at(from) is some(a) and strips.index_at(to) is some(b) {
    walks.can_walk_along_a_strip(strips, a, from)
    walks.can_walk_along_a_strip(strips, b, to)
    walks.can_walk_back(strips, strips.all[a].first_cell(), from)
    walks.can_walk_on(strips, from, strips.all[a].first_cell(), strips.all[b].first_cell())
    walks.can_walk_on(strips, from, strips.all[b].first_cell(), to)
  }
}

// Returns each region's strips, in reading order.
pub fn Regions.strips_by_label(self) -> Map<Label, List<Strip>> {
  claim every cell: Cell {
    if @label_at(cell) is some(label) { result.has(label) }
  }

  claim every _, group in result {
    group.size > 0 and are_in_order(group) and every strip in group { strip.fits(@strips.grid) }
  }

  claim every label, group in result {
    every cell: Cell { cover(group, cell) == (@label_at(cell) == label) }
  }

  @strips.all.group_by(strip => @label_at(strip.first_cell()) else panic("a strip is land"))
}
