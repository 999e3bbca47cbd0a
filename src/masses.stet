// A planet's land masses: how large each one is, where it is, and the order that they're numbered
// in.
import parallel
import ./grid { Cell }
import ./middle { Centres }
import ./ppm { Color, rgb }
import ./regions { Label, Regions }
import ./sphere { Position }
import ./strips { Strips }
import ./survey { Share, share_of }

// These are for the first masses that are listed.
const colors = [
  rgb(230, 25, 75),
  rgb(60, 180, 75),
  rgb(255, 225, 25),
  rgb(245, 130, 49),
  rgb(200, 50, 160),
  rgb(154, 99, 36),
  rgb(170, 255, 195),
  rgb(250, 190, 212),
]

const other_land = rgb(160, 156, 148)
const sea = rgb(17, 54, 108)

pub data Mass { label: Label, area: Int, share: Share, position: Position }

// Mass number 1 is the first in `all`.
pub type Masses { regions: Regions, surface: Int, pub readonly all: List<Mass> }

pub fn Masses.of(take land: Strips) -> Masses {
  grid = land.grid
  surface = grid.surface_area()
  centres = Centres.of(grid)
  regions = Regions.of(land)
  var all = regions.strips_by_label().map((label, strips) => {
    area = strips.sum(strip => strip.area(grid))
    position = grid.centre_of(centres.middle_of(strips))
    Mass { label, area, share: share_of(area, surface), position }
  })

  // It's the rounded share that counts, so two masses that look equal are always in reading order.
  all.sort_by(mass => (-mass.share, mass.label))
  Masses { regions, surface, all }
}

// Returns the first `count` masses, or all of them if there are fewer.
pub fn Masses.listed(self, count: Int) -> [Mass] { @all[..min(count, @all.size)] }

// Returns the share of all the masses after the first `count`, which is rounded just once.
pub fn Masses.share_after(self, count: Int) -> Share {
  share_of(@all[@listed(count).size..].sum(mass => mass.area), @surface)
}

// Returns the color of the listed mass that has this index.
pub fn color_of(index: Size) -> Color {
  if index < colors.size { colors[index] } else { other_land }
}

fn Masses.pixel(self, count: Int, cell: Cell) -> Color {
  label = @regions.label_at(cell) else return sea
  index =
    @listed(min(count, colors.size)).find_where(mass => mass.label == label) else return other_land
  color_of(index)
}

// Draws a row of the map of masses, on which the first `count` are listed.
pub fn Masses.draw_row(self, count: Int, row: Int) -> List<Color> {
  parallel.filled_by(@regions.strips.grid.columns(), column => @pixel(count, Cell { column, row }))
}
