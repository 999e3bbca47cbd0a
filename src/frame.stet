// Which of the grid's columns goes where in a flat picture. Columns only ever move whole. A pixel
// that straddled two cells would give the map a slightly different coast from the globe's.
import ./grid { Grid }
import ./map
import ./planet { Planet }
import ./ppm { Color }
import ./sphere { Longitude, Position, full_turn, half_turn, microdegree }

// The picture's middle is the western edge of the grid's `middle_column`.
pub data Frame { grid: Grid, middle_column: Int } where 0 <= middle_column < grid.columns()

// How far east of the picture's exact middle a longitude is, the shorter way round. It's multiplied
// by the number of rows, so that it's whole, and a column is `half_turn` wide.
spec fn Frame.east_of_middle(self, longitude: Longitude) -> Int {
  east = (longitude + half_turn) * @grid.rows - @middle_column * half_turn
  if east < -half_turn * @grid.rows { return east + full_turn * @grid.rows }
  if east >= half_turn * @grid.rows { return east - full_turn * @grid.rows }
  east
}

// The picture runs from 180° west of its middle to 180° east, and a column has its western edge.
spec fn Frame.covers(self, x: Int, longitude: Longitude) -> Bool {
  (x - @grid.rows) * half_turn <= @east_of_middle(longitude) < (x + 1 - @grid.rows) * half_turn
}

// Takes the edge between columns that's nearest to `centre`, or of two such, the eastern one.
pub fn Frame.around(centre: Longitude, grid: Grid) -> Frame {
  claim result.grid == grid
  claim -half_turn <= 2 * result.east_of_middle(centre) < half_turn

  edge = Int((i128(centre + half_turn) * grid.columns() + half_turn) / full_turn)
  Frame { grid, middle_column: edge % grid.columns() }
}

// Returns the longitude of the picture's middle, to the nearest microdegree.
pub fn Frame.middle(self) -> Longitude {
  claim result % microdegree == 0
  claim 2 * @east_of_middle(result).abs() <= microdegree * @grid.rows

  microdegrees = (@middle_column - @grid.rows).mul_div(
    half_turn / microdegree,
    @grid.rows,
    :half_up,
  ) else panic("it's within half a turn")
  microdegrees * microdegree
}

// Takes a row of the grid, which begins at 180° west, and returns it as the picture has it.
pub fn Frame.arrange(self, take row: List<Color>) -> List<Color> {
  require row.size == @grid.columns()
  claim result.size == @grid.columns()
  claim every x, color in result {
    every longitude: Longitude {
      if @covers(x, longitude) { color == (old row)[@grid.column_at(longitude)] }
    }
  }

  row.rotate_left((@middle_column + @grid.rows) % @grid.columns())
  row
}

// Wherever the map is centred, the pixel that covers a position has the color that the globe shows
// there.
pub proof fn centred_map_shows_the_same_planet(
  planet: Planet,
  frame: Frame,
  position: Position,
  x: Int,
) {
  require frame.grid == planet.grid and frame.covers(x, position.longitude)
  claim frame.arrange(map.draw_row(planet, planet.grid.row_at(position.latitude)))[x]
    == planet.terrain_at(position).color
}

// No column is lost or shown twice, and each comes back from its longitude in microdegrees.
pub proof fn each_column_has_one_place(frame: Frame, column: Int, x: Int) {
  require 0 <= column < frame.grid.columns()
  claim frame.covers(x, frame.grid.longitude_of(column))
    == (x == (column - frame.middle_column + frame.grid.rows).floor_mod(frame.grid.columns()))
}

// As a constant, this is worked out for the prover, which can't follow the rounding of decimals.
const centre_zero = sphere.longitude_from_degrees(0.0)

pub proof fn centre_zero_moves_nothing(grid: Grid, row: List<Color>) {
  require row.size == grid.columns()
  claim Frame.around(centre_zero, grid).arrange(row) == row
}
