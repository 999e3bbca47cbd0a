// A planet, and the one function that says what's at each position on it.
import ./grid { Grid }
import ./relief { Height, Relief }
import ./sphere { Position }
import ./survey { Share, Survey }
import ./terrain { Terrain }

pub type Planet {
  pub readonly grid: Grid,
  pub readonly land: Share,  // what was reached, which may differ from what was asked for
  relief: Relief,
  sea_level: Size,     // the lowest height that's land
  floors: List<Size>,  // the lowest height of each Terrain
}

pub fn Planet.new(seed: u64, land: Share, grid: Grid) -> Planet {
  relief = Relief.new(seed)
  survey = Survey.of(relief, grid)
  floors = Terrain.all.map(terrain => survey.level_for(terrain.share_from_top(land)))
  sea_level = survey.level_for(land)
  Planet { grid, land: survey.share_above(sea_level), relief, sea_level, floors }
}

// The ground is measured at the centre of the map cell that holds the position. Measuring it at the
// position itself would give the globe a slightly different coast from the map's.
pub fn Planet.terrain_at(self, position: Position) -> Terrain {
  @terrain_of(@relief.height_at(@grid.centre_of(@grid.cell_at(position))))
}

fn Planet.terrain_of(self, height: Height) -> Terrain {
  claim result.is_land == (height >= @sea_level)

  is_land = height >= @sea_level
  for terrain in Terrain.all {
    if terrain.is_land == is_land and height >= @floors[Int(terrain)] { return terrain }
  }

  // The lowest bands have no floor.
  if is_land { :beach } else { :abyss }
}
