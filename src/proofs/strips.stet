// The lemmas behind the claims in strips.stet.
part of strips

spec fn exact_area(strip: Strip, grid: Grid) -> Int {
  (grid.known_area(strip.row) else 0) * (strip.end - strip.start)
}

spec fn area_covered(grid: Grid, strips: [Strip]) -> Int {
  grid.area_where(cell => cover(strips, cell))
}

proof fn area_of_strips(grid: Grid, strips: [Strip]) {
  require are_in_order(strips) and every strip in strips { strip.fits(grid) }
  claim strips.sum(strip => exact_area(strip, grid)) == area_covered(grid, strips)

  if strips.last() is some(last) {
    spec rest = strips[..strips.size - 1]
    area_of_strips(grid, rest)
    area_of_a_strip(grid, grid.rows, last)
    areas_add_up(
      grid,
      grid.rows,
      cell => cover(rest, cell),
      cell => last.has(cell),
      cell => cover(strips, cell),
    )
  } else {
    no_cells_no_area(grid, grid.rows, cell => cover(strips, cell))
  }
}

proof fn area_of_a_strip(grid: Grid, rows: Int, strip: Strip) {
  require strip.fits(grid) and 0 <= rows <= grid.rows
  claim grid.area_in_rows(rows, cell => strip.has(cell))
    == if strip.row < rows {
      (grid.known_area(strip.row) else 0) * (strip.end - strip.start)
    } else {
      0
    }

  if rows > 0 {
    area_of_a_strip(grid, rows - 1, strip)
    if strip.row == rows - 1 {
      area_of_a_span(
        grid,
        rows - 1,
        grid.columns(),
        strip.start,
        strip.end,
        cell => strip.has(cell),
      )
    }
  }
}
