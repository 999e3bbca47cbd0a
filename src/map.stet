// The flat map of the whole planet, in the equirectangular projection.
import parallel
import ./grid { Cell, Grid }
import ./planet { Planet, more_land_keeps_each_cell, same_area_as_land }
import ./ppm { Color }
import ./relief { Relief, height_count }
import ./shares { Share, share_error }
import ./survey { area_reaching }

pub fn pixel(planet: Planet, cell: Cell) -> Color {
  require planet.grid.has(cell)

  planet.terrain_at(planet.grid.centre_of(cell)).color
}

pub fn draw_row(planet: Planet, row: Int) -> List<Color> {
  require 0 <= row < planet.grid.rows
  claim result.size == planet.grid.columns()
  claim every column, color in result { color == pixel(planet, Cell { column, row }) }

  parallel.filled_by(planet.grid.columns(), column => pixel(planet, Cell { column, row }))
}

// The pixel, for claims. Like `Grid.known_area`, it's none in place of a panic.
fn known_pixel(planet: Planet, cell: Cell) -> Color? { pixel(planet, cell) }

// Land is read from the color alone, as someone who looks at the map would read it.
pub spec fn shows_land(planet: Planet, cell: Cell) -> Bool {
  known_pixel(planet, cell) is some(color) and color.blue < max(color.red, color.green)
}

pub spec fn land_shown(planet: Planet) -> Int {
  planet.grid.area_where(cell => shows_land(planet, cell))
}

pub proof fn map_shows_the_planets_land(planet: Planet) {
  claim land_shown(planet) == planet.land_area()

  same_area_as_land(planet, cell => shows_land(planet, cell))
}

// The planet's land fraction is the share of the map that's land, to the nearest millionth.
pub proof fn map_has_the_reported_land(planet: Planet) {
  claim 2 * share_error(planet.grid, land_shown(planet), planet.land_reached)
    <= planet.grid.spec_surface_area()

  map_shows_the_planets_land(planet)
}

// No sea level would bring the map's land nearer to the request.
pub proof fn map_has_the_nearest_land(seed: u64, requested: Share, grid: Grid, level: Int) {
  require 0 <= level <= height_count
  claim if Planet.new(seed, requested, grid) returns planet {
    share_error(grid, land_shown(planet), requested)
      <= share_error(grid, area_reaching(Relief.new(seed), grid, level), requested)
  }

  if Planet.new(seed, requested, grid) returns planet { map_shows_the_planets_land(planet) }
}

pub proof fn more_land_never_floods_a_pixel(
  seed: u64,
  less: Share,
  more: Share,
  grid: Grid,
  cell: Cell,
) {
  require less <= more and grid.has(cell)
  claim if Planet.new(seed, less, grid) returns wetter {
    if Planet.new(seed, more, grid) returns drier {
      not shows_land(wetter, cell) or shows_land(drier, cell)
    }
  }

  more_land_keeps_each_cell(seed, less, more, grid, cell)
}
