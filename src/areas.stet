// How much of the surface the grid's cells cover.
part of grid

// Returns the surface area of each cell in a row, in a unit that depends on the grid. It's rounded
// up so that every cell counts, and the unit keeps the total of the largest grid within an Int.
pub fn Grid.cell_area(self, row: Int) -> Size {
  require 0 <= row < @rows

  area = sphere.direction(@latitude_of(row)).x * F64(1 << 34) / F64(@rows)
  area.ceil().to_int(1, 1 << 34) else panic("no row is centred on a pole")
}

pub fn Grid.surface_area(self) -> Int {
  claim result == @spec_surface_area() and result > 0

  var area = 0
  for row in 0..@rows {
    proof area_of_a_span(self, row, @columns(), 0, @columns(), _ => true)
    area += @cell_area(row) * @columns()
  }

  area
}

// This is for claims, whose sums need a value even from a call that panics. That value is none.
pub fn Grid.known_area(self, row: Int) -> Size? { @cell_area(row) }

// The area of the cells that count, among the first `columns` of a row.
pub spec fn Grid.area_in_row(self, row: Int, columns: Int, counts: fn(Cell) -> Bool) -> Int {
  if not (0 <= row < @rows and 0 < columns <= @columns()) { return 0 }

  area = if counts(Cell { column: columns - 1, row }) { @known_area(row) else 0 } else { 0 }
  @area_in_row(row, columns - 1, counts) + area
}

// The area of the cells that count, in the first `rows` rows.
pub spec fn Grid.area_in_rows(self, rows: Int, counts: fn(Cell) -> Bool) -> Int {
  if rows <= 0 { return 0 }
  @area_in_rows(rows - 1, counts) + @area_in_row(rows - 1, @columns(), counts)
}

// The area of all the cells that count.
pub spec fn Grid.area_where(self, counts: fn(Cell) -> Bool) -> Int { @area_in_rows(@rows, counts) }

// What `surface_area` is proved to return. Claims use this one.
pub spec fn Grid.spec_surface_area(self) -> Int { @area_where(_ => true) }
