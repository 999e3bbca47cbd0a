// A planet's land masses: how large each one is, where it is, and the order that they're numbered
// in.
import ./middle { Centres }
import ./regions { Label, Regions }
import ./sphere { Position }
import ./strips { Strips }
import ./survey { Share, share_of }

pub data Mass { label: Label, area: Int, share: Share, position: Position }

// Mass number 1 is the first in `all`.
pub type Masses { regions: Regions, surface: Int, pub readonly all: List<Mass> }

pub fn Masses.of(take land: Strips) -> Masses {
  grid = land.grid
  surface = grid.surface_area()
  centres = Centres.of(grid)
  regions = Regions.of(land)
  var all = regions.strips_by_label().map((label, strips) => {
    area = strips.sum(strip => strip.area(grid))
    position = grid.centre_of(centres.middle_of(strips))
    Mass { label, area, share: share_of(area, surface), position }
  })

  // It's the rounded share that counts, so two masses that look equal are always in reading order.
  all.sort_by(mass => (-mass.share, mass.label))
  Masses { regions, surface, all }
}

// Returns the share of all the masses after the first `count`, which is rounded just once.
pub fn Masses.share_after(self, count: Size) -> Share {
  require count <= @all.size

  share_of(@all[count..].sum(mass => mass.area), @surface)
}
