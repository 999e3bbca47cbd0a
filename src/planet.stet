// A planet, and the one function that says what's at each position on it.
import ./grid { Cell, Grid }
import ./relief { Height, Relief, height_count }
import ./shares { Share, fine_per_millionth, share_error, to_fine }
import ./sphere { Position }
import ./survey { Survey, area_reaching, fine_share_error, known_height, reaches }
import ./terrain { Terrain }

pub type Planet {
  pub readonly grid: Grid,
  pub readonly land_reached: Share,
  relief: Relief,
  sea_level: Size,     // the lowest height that's land
  floors: List<Size>,  // the lowest height of each Terrain
}
  claim @floors.size == Terrain.all.size
  claim every cell: Cell {
    if @grid.has(cell) { known_height(@relief, @grid, cell) is not none }
  }

  // The land reached is the share of the surface at or above the sea level, to the nearest
  // millionth.
  claim 2 * share_error(@grid, area_reaching(@relief, @grid, @sea_level), @land_reached)
    <= @grid.spec_surface_area()

pub spec fn Planet.is_land(self, cell: Cell) -> Bool { reaches(@relief, @grid, cell, @sea_level) }

pub spec fn Planet.land_area(self) -> Int { area_reaching(@relief, @grid, @sea_level) }

pub proof fn same_area_as_land(planet: Planet, counts: fn(Cell) -> Bool) {
  require every cell: Cell {
    if planet.grid.has(cell) { counts(cell) == planet.is_land(cell) }
  }

  claim planet.grid.area_where(counts) == planet.land_area()

  survey.same_area_as_reaching(planet.relief, planet.grid, planet.sea_level, counts)
}

// `requested` is the share of the surface that should be land.
pub fn Planet.new(seed: u64, requested: Share, grid: Grid) -> Planet {
  // The ground depends on the seed alone.
  claim result.grid == grid and identical(result.relief, Relief.new(seed))

  // No sea level comes nearer to the request.
  claim every level in 0..=height_count {
    share_error(grid, result.land_area(), requested)
      <= share_error(grid, area_reaching(result.relief, grid, level), requested)
  }

  // Every higher one is further from it, so a tie goes to the one with less land.
  claim every level in result.sea_level + 1..=height_count {
    share_error(grid, result.land_area(), requested)
      < share_error(grid, area_reaching(result.relief, grid, level), requested)
  }

  // This lets a proof compare two requests on the same survey.
  claim result.sea_level == Survey.of(Relief.new(seed), grid).level_for(to_fine(requested))

  relief = Relief.new(seed)
  survey = Survey.of(relief, grid)
  floors = Terrain.all.map(terrain => survey.level_for(terrain.share_from_top(requested)))
  sea_level = survey.level_for(to_fine(requested))
  prove every level in 0..=height_count {
    fine_share_error(survey.areas, level, to_fine(requested))
      == fine_per_millionth * share_error(grid, area_reaching(relief, grid, level), requested)
  }

  Planet { grid, land_reached: survey.share_above(sea_level), relief, sea_level, floors }
}

pub proof fn more_land_keeps_each_cell(
  seed: u64,
  less: Share,
  more: Share,
  grid: Grid,
  cell: Cell,
) {
  require less <= more
  claim if Planet.new(seed, less, grid) returns wetter {
    if Planet.new(seed, more, grid) returns drier {
      not wetter.is_land(cell) or drier.is_land(cell)
    }
  }

  if Survey.of(Relief.new(seed), grid) returns found {
    survey.more_land_never_raises_the_sea(found, to_fine(less), to_fine(more))
  }
}

// The ground is measured at the centre of the map cell that holds the position. Measuring it at the
// position itself would give the globe a slightly different coast from the map's.
pub fn Planet.terrain_at(self, position: Position) -> Terrain {
  claim result.is_land == @is_land(@grid.cell_at(position))

  @terrain_of(@relief.height_at(@grid.centre_of(@grid.cell_at(position))))
}

fn Planet.terrain_of(self, height: Height) -> Terrain {
  claim result.is_land == (height >= @sea_level)

  is_land = height >= @sea_level
  for terrain in Terrain.all {
    if terrain.is_land == is_land and height >= @floors[Int(terrain)] { return terrain }
  }

  // The lowest bands have no floor.
  if is_land { :beach } else { :abyss }
}
