// The flat map of the whole planet, in the equirectangular projection.
import parallel
import ./grid { Cell }
import ./planet { Planet }
import ./ppm { Color }

pub fn draw_row(planet: Planet, row: Int) -> List<Color> {
  require 0 <= row < planet.grid.rows
  claim result.size == planet.grid.columns()

  parallel.filled_by(
    planet.grid.columns(),
    column => planet.terrain_at(planet.grid.centre_of(Cell { column, row })).color,
  )
}
