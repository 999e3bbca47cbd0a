// Shares of the planet's surface, in their two units.
import ./grid { Grid }

// A Share is in millionths, as the options and the legend have it.
pub const whole = 1_000_000

pub type Share = Int where 0 <= it <= whole

// A FineShare is in hundredths of a millionth, so a percentage of a Share needs no rounding. It's
// used only to choose the levels.
pub const fine_per_millionth = 100
pub const fine_whole = fine_per_millionth * whole

pub type FineShare = Int where 0 <= it <= fine_whole

pub type Percent = Int where 0 <= it <= 100

pub fn to_fine(share: Share) -> FineShare { fine_per_millionth * share }

pub fn percent_of(share: Share, percent: Percent) -> FineShare { share * percent }

// Returns an area's share of the whole surface, to the nearest millionth.
pub fn share_of(area: Int, surface: Int) -> Share {
  claim if surface > 0 { 2 * (area * whole - surface * result).abs() <= surface }

  area.mul_div(whole, surface, :half_up) else panic("a planet has some area")
}

// How far an area is from a Share of the grid's surface. It's an area times `whole`, so an error of
// one millionth is as large as the surface.
pub spec fn share_error(grid: Grid, area: Int, share: Int) -> Int {
  (area * whole - grid.spec_surface_area() * share).abs()
}

expect to_fine(whole) == fine_whole
expect percent_of(300_001, 100) == to_fine(300_001)
