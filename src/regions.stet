// Joins the strips of land into regions, each of which is all that can be reached on foot.
import graph { UnionFind }
import ./grid { Cell, Grid }
import ./strips { Strip, Strips }

// A region's label is the index of its first strip, so labels go by reading order.
pub type Label = Size

// There's a label for each strip.
pub type Regions { pub readonly strips: Strips, labels: List<Label> }

// Wherever two strips share a side, one of them does so at its first cell. So it's enough to look
// around each strip's first cell.
pub fn Regions.of(take strips: Strips) -> Regions {
  var sets = UnionFind.new()
  for index, strip in strips.all {
    for neighbor in west_north_and_south(strips.grid, strip.first_cell()) {
      if strips.index_at(neighbor) is some(other) { _ = sets.union(index, other) }
    }
  }

  labels = sets.labels(strips.all.size)
  Regions { strips, labels }
}

// Going west crosses the date line. Going over a pole leaves the grid, where there's no land.
fn west_north_and_south(grid: Grid, cell: Cell) -> [Cell; 3] {
  west = if cell.column == 0 { grid.columns() - 1 } else { cell.column - 1 }
  [
    Cell { column: west, row: cell.row },
    Cell { column: cell.column, row: cell.row - 1 },
    Cell { column: cell.column, row: cell.row + 1 },
  ]
}

// Returns the label of the region that has the cell, or none if it isn't land.
pub fn Regions.label_at(self, cell: Cell) -> Label? { @labels[try @strips.index_at(cell)] }

// Returns each region's strips, in reading order.
pub fn Regions.strips_by_label(self) -> Map<Label, List<Strip>> {
  @strips.all.group_by(strip => @label_at(strip.first_cell()) else panic("a strip is land"))
}
