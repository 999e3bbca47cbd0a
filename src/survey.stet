// Measures how much of the surface lies at each height, to find the level that gives a share of it.
import parallel
import ./grid { Cell, Grid, same_cells_same_area }
import ./relief { Height, Relief, height_count }
import ./shares { FineShare, Share, fine_per_millionth, fine_whole, share_of, to_fine }

// The index is a height.
pub data Survey { areas: List<Size> }

// The height of a cell's centre, for claims. Like `Grid.known_area`, it's none in place of a panic.
pub fn known_height(relief: Relief, grid: Grid, cell: Cell) -> Height? {
  relief.height_at(grid.centre_of(cell))
}

pub spec fn reaches(relief: Relief, grid: Grid, cell: Cell, level: Int) -> Bool {
  known_height(relief, grid, cell) is some(height) and height >= level
}

// The area of the cells whose ground is at least as high as the level.
pub spec fn area_reaching(relief: Relief, grid: Grid, level: Int) -> Int {
  grid.area_where(cell => reaches(relief, grid, cell, level))
}

pub proof fn same_area_as_reaching(
  relief: Relief,
  grid: Grid,
  level: Int,
  counts: fn(Cell) -> Bool,
) {
  require every cell: Cell {
    if grid.has(cell) { counts(cell) == reaches(relief, grid, cell, level) }
  }

  claim grid.area_where(counts) == area_reaching(relief, grid, level)

  same_cells_same_area(grid, counts, cell => reaches(relief, grid, cell, level))
}

pub fn Survey.of(relief: Relief, grid: Grid) -> Survey {
  claim result.areas.size == height_count
  claim every cell: Cell {
    if grid.has(cell) { known_height(relief, grid, cell) is not none }
  }

  // Each cell is counted once, with its own area and at its own height.
  claim result.areas.sum() == grid.spec_surface_area()
  claim every level in 0..=height_count {
    result.areas[level..].sum() == area_reaching(relief, grid, level)
  }

  var areas = List<Size>.filled(height_count, 0)
  for row in 0..grid.rows {
    invariant areas.size == height_count
    invariant every cell: Cell {
      if grid.has(cell) and cell.row < row { known_height(relief, grid, cell) is not none }
    }

    invariant every level in 0..=height_count {
      areas[level..].sum() == grid.area_in_rows(row, cell => reaches(relief, grid, cell, level))
    }

    heights = parallel.filled_by(grid.columns(), column => relief.height_at(grid.centre_of(Cell {
      column,
      row,
    })))

    prove every column, height in heights {
      known_height(relief, grid, Cell { column, row }) == height
    }

    cell_area = grid.cell_area(row)
    for column, height in heights {
      invariant areas.size == height_count
      invariant every level in 0..=height_count {
        areas[level..].sum()
          == grid.area_in_rows(row, cell => reaches(relief, grid, cell, level))
            + grid.area_in_row(row, column, cell => reaches(relief, grid, cell, level))
      }

      areas[height] += cell_area
    }
  }

  proof same_area_as_reaching(relief, grid, 0, _ => true)
  prove areas[0..].sum() == area_reaching(relief, grid, 0)
  prove areas.sum() == areas[0..].sum()
  Survey { areas }
}

// Like `share_error`, but for a FineShare, and of the area that a survey has at or above a level.
// It's an area times `fine_whole`.
pub spec fn fine_share_error(areas: [Size], level: Int, share: Int) -> Int {
  require 0 <= level <= areas.size

  (areas[level..].sum() * fine_whole - areas.sum() * share).abs()
}

// Returns the level at which the ground that's at least that high comes nearest to the share.
pub fn Survey.level_for(self, share: FineShare) -> Size {
  claim result <= @areas.size
  claim every level in 0..=@areas.size {
    fine_share_error(@areas, result, share) <= fine_share_error(@areas, level, share)
  }

  // Of two levels that come equally near, it's the higher one, which leaves less land.
  claim every level in result + 1..=@areas.size {
    fine_share_error(@areas, result, share) < fine_share_error(@areas, level, share)
  }

  // An ocean world has no stray island, and a dry world has no stray lake.
  claim if share == 0 { @areas[result..].sum() == 0 }
  claim if share == fine_whole { @areas[..result].sum() == 0 }

  wanted = i128(@areas.sum()) * share
  var best = @areas.size, best_error = wanted, area_above = 0
  for level in reverse 0..@areas.size {
    invariant area_above == @areas[level..].sum()
    invariant 0 <= best <= @areas.size and best_error == fine_share_error(@areas, best, share)
    invariant every tried in level..=@areas.size {
      best_error <= fine_share_error(@areas, tried, share)
    }

    // Only a strictly nearer level replaces the best, so a tie stays with the higher one.
    invariant every tried in best + 1..=@areas.size {
      best_error < fine_share_error(@areas, tried, share)
    }

    area_above += @areas[level]
    level_error = (i128(area_above) * fine_whole - wanted).abs()
    if level_error < best_error {
      best = level
      best_error = level_error
    }
  }

  best
}

pub proof fn more_land_never_raises_the_sea(survey: Survey, less: FineShare, more: FineShare) {
  require less <= more
  claim survey.level_for(more) <= survey.level_for(less)

  spec low = survey.level_for(less)
  spec high = survey.level_for(more)
  if low < high {
    // Then the smaller share would be nearer to the larger of the two levels' areas, and the larger
    // share at least as near to the smaller one, which can't both be so.
    prove fine_share_error(survey.areas, low, less) < fine_share_error(survey.areas, high, less)
    prove fine_share_error(survey.areas, high, more) <= fine_share_error(survey.areas, low, more)
  }
}

// Returns the share of the surface that's at or above the level, to the nearest millionth.
pub fn Survey.share_above(self, level: Size) -> Share {
  require level <= @areas.size
  claim 2 * fine_share_error(@areas, level, to_fine(result)) <= fine_per_millionth * @areas.sum()

  share_of(@areas[level..].sum(), @areas.sum())
}
