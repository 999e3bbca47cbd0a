// A planet's land masses: how large each one is, where it is, and the order that they're numbered
// in.
part proofs/masses

import parallel
import ./grid { Cell, areas_add_up, no_cells_no_area, same_cells_same_area }
import ./map
import ./middle { Centres }
import ./planet { Planet, same_area_as_land }
import ./ppm { Color, rgb }
import ./regions { Label, Regions }
import ./shares { Share, share_error, share_of }
import ./sphere { Position }
import ./strips { Strip, Strips, are_in_order, area_of, cover }
import ./walks { can_walk }

// These are for the first masses that are listed.
const colors = [
  rgb(230, 25, 75),
  rgb(60, 180, 75),
  rgb(255, 225, 25),
  rgb(245, 130, 49),
  rgb(200, 50, 160),
  rgb(154, 99, 36),
  rgb(170, 255, 195),
  rgb(250, 190, 212),
]

const other_land = rgb(160, 156, 148)
const sea = rgb(17, 54, 108)

pub data Mass { label: Label, area: Int, share: Share, position: Position }

// Mass number 1 is the first in `all`.
pub type Masses { regions: Regions, surface: Int, pub readonly all: List<Mass> }
  claim @surface == @regions.strips.grid.spec_surface_area() and @surface > 0
  claim every mass in @all { is_measured(mass, @regions) }
  claim every cell: Cell {
    if @regions.strips.has(cell) {
      any mass in @all { @regions.label_at(cell) == mass.label }
    }
  }
  claim every j in 0..@all.size {
    every i in 0..j {
      @all[i].label != @all[j].label and @all[i].share >= @all[j].share
    }
  }

// The masses, of which the first `count` are to be listed and drawn in color.
pub data Listing { masses: Masses, count: Int }

// The mass has its region's area and share, and its position is in that region.
spec fn is_measured(mass: Mass, regions: Regions) -> Bool {
  grid = regions.strips.grid
  mass.area == grid.area_where(cell => regions.label_at(cell) == mass.label)
    and 2 * share_error(grid, mass.area, mass.share) <= grid.spec_surface_area()
    and regions.label_at(grid.cell_at(mass.position)) == mass.label
}

pub fn Masses.of(take strips: Strips) -> Masses {
  claim identical(result.regions.strips, old strips)

  grid = strips.grid
  surface = grid.surface_area()
  centres = Centres.of(grid)
  regions = Regions.of(strips)
  groups = regions.strips_by_label().entry_list()
  var all = List<Mass>()
  for at, group in groups {
    invariant all.size == at
    invariant every i, mass in all { mass.label == groups[i].key and is_measured(mass, regions) }

    label = group.key
    area = area_of(group.value, grid)
    position = grid.centre_of(centres.middle_of(group.value))
    proof same_cells_same_area(
      grid,
      cell => cover(group.value, cell),
      cell => regions.label_at(cell) == label,
    )
    all.push(Mass { label, area, share: share_of(area, surface), position })
  }

  // It's the rounded share that counts, so two masses that look equal are always in reading order.
  all.sort_by(mass => (-mass.share, mass.label))
  Masses { regions, surface, all }
}

// Returns the first `count` masses, or all of them if there are fewer.
pub fn Masses.listed(self, count: Int) -> [Mass] { @all[..min(count, @all.size)] }

// Returns the share of all the masses after the first `count`, which is rounded just once.
pub fn Masses.share_after(self, count: Int) -> Share {
  require count >= 0
  claim 2 * share_error(
    @regions.strips.grid,
    @all[min(count, @all.size)..].sum(mass => mass.area),
    result,
  ) <= @surface

  share_of(@all[@listed(count).size..].sum(mass => mass.area), @surface)
}

// Returns the color of the listed mass that has this index.
pub fn color_of(index: Size) -> Color {
  if index < colors.size { colors[index] } else { other_land }
}

fn Masses.pixel(self, count: Int, cell: Cell) -> Color {
  require count >= 0
  claim if @regions.strips.has(cell) {
    result.blue < max(result.red, result.green)
  } else {
    result == sea
  }

  label = @regions.label_at(cell) else return sea
  index =
    @listed(min(count, colors.size)).find_where(mass => mass.label == label) else return other_land
  color_of(index)
}

// Draws a row of the map of masses, on which the first `count` are listed.
pub fn Masses.draw_row(self, count: Int, row: Int) -> List<Color> {
  require count >= 0
  claim result.size == @regions.strips.grid.columns()
  claim every column, color in result { color == @pixel(count, Cell { column, row }) }

  parallel.filled_by(@regions.strips.grid.columns(), column => @pixel(count, Cell { column, row }))
}

pub spec fn Masses.is_on(self, mass: Mass, cell: Cell) -> Bool {
  @regions.label_at(cell) == mass.label
}

// Each land pixel of the map is in exactly one mass, and no sea pixel is in any.
pub proof fn masses_divide_the_land(planet: Planet, cell: Cell) {
  require planet.grid.has(cell)
  claim if Masses.of(Strips.of(planet)) returns found {
    found.all.count(mass => found.is_on(mass, cell))
      == if map.shows_land(planet, cell) { 1 } else { 0 }
  }
}

// From a cell of a mass, there's a walk to each of its cells, and to no other.
pub proof fn a_mass_is_what_walking_reaches(found: Masses, mass: Mass, from: Cell, to: Cell) {
  require found.all.has(mass) and found.is_on(mass, from)
  claim found.is_on(mass, to) == can_walk(found.regions.strips, from, to)

  if found.regions.strips.has(to) {
    regions.regions_are_what_walking_reaches(found.regions, from, to)
  }
}

pub proof fn areas_add_up_to_the_maps_land(planet: Planet) {
  claim if Masses.of(Strips.of(planet)) returns found {
    found.all.sum(mass => mass.area) == map.land_shown(planet)
  }

  if Masses.of(Strips.of(planet)) returns found {
    area_of_masses(found.regions, found.all)
    same_area_as_land(planet, cell => is_on_any(found.regions, found.all, cell))
    map.map_shows_the_planets_land(planet)
  }
}

// masses.ppm has the color of its sea wherever the map has sea, and nowhere else.
pub proof fn both_maps_have_one_coast(planet: Planet, count: Size, cell: Cell) {
  require planet.grid.has(cell)
  claim if Masses.of(Strips.of(planet)) returns found {
    (found.pixel(count, cell) != sea) == map.shows_land(planet, cell)
  }
}
