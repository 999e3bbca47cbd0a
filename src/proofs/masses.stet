// The lemmas behind the claims in masses.stet.
part of masses

spec fn is_on_any(regions: Regions, list: [Mass], cell: Cell) -> Bool {
  any mass in list { regions.label_at(cell) == mass.label }
}

proof fn area_of_masses(regions: Regions, list: [Mass]) {
  require every mass in list { is_measured(mass, regions) }
  require every j in 0..list.size {
    every i in 0..j { list[i].label != list[j].label }
  }

  claim list.sum(mass => mass.area)
    == regions.strips.grid.area_where(cell => is_on_any(regions, list, cell))

  spec grid = regions.strips.grid
  if list.last() is some(mass) {
    spec rest = list[..list.size - 1]
    area_of_masses(regions, rest)
    areas_add_up(
      grid,
      grid.rows,
      cell => is_on_any(regions, rest, cell),
      cell => regions.label_at(cell) == mass.label,
      cell => is_on_any(regions, list, cell),
    )
  } else {
    no_cells_no_area(grid, grid.rows, cell => is_on_any(regions, list, cell))
  }
}
