// The flat map of the whole planet, in the equirectangular projection.
import parallel
import ./grid { Cell }
import ./planet { Planet }
import ./ppm { Color }

pub fn pixel(planet: Planet, cell: Cell) -> Color {
  require planet.grid.has(cell)

  planet.terrain_at(planet.grid.centre_of(cell)).color
}

pub fn draw_row(planet: Planet, row: Int) -> List<Color> {
  require 0 <= row < planet.grid.rows
  claim result.size == planet.grid.columns()
  claim every column, color in result { color == pixel(planet, Cell { column, row }) }

  parallel.filled_by(planet.grid.columns(), column => pixel(planet, Cell { column, row }))
}
