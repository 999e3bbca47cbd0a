// Which of the grid's columns goes where in a flat picture. Columns only ever move whole. A pixel
// that straddled two cells would give the map a slightly different coast from the globe's.
import ./grid { Grid }
import ./ppm { Color }
import ./sphere { Longitude, full_turn, half_turn, microdegree }

// The picture's middle is the western edge of the grid's `middle_column`.
pub data Frame { grid: Grid, middle_column: Int } where 0 <= middle_column < grid.columns()

// Takes the edge between columns that's nearest to `centre`, or of two such, the eastern one.
pub fn Frame.around(centre: Longitude, grid: Grid) -> Frame {
  edge = Int((i128(centre + half_turn) * grid.columns() + half_turn) / full_turn)
  Frame { grid, middle_column: edge % grid.columns() }
}

// Returns the longitude of the picture's middle, to the nearest microdegree.
pub fn Frame.middle(self) -> Longitude {
  microdegrees = (@middle_column - @grid.rows).mul_div(
    half_turn / microdegree,
    @grid.rows,
    :half_up,
  ) else panic("it's within half a turn")
  microdegrees * microdegree
}

// Takes a row of the grid, which begins at 180° west, and returns it as the picture has it.
pub fn Frame.arrange(self, take row: List<Color>) -> List<Color> {
  require row.size == @grid.columns()

  row.rotate_left((@middle_column + @grid.rows) % @grid.columns())
  row
}
