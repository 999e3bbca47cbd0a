// The bands of height that the pictures tell apart by color.
import ./ppm { Color, rgb }
import ./shares { FineShare, Percent, Share, fine_whole, percent_of, to_fine, whole }

// From highest to lowest. `reach` is how much of the land, or of the sea, is in this band or a
// higher one. Going by shares gives a planet both beaches and peaks, however much land it has.
pub table Terrain | is_land: Bool | reach: Percent | color: Color {
  snow            | true          | 2              | rgb(250, 248, 244)
  peaks           | true          | 5              | rgb(188, 174, 160)
  mountains       | true          | 12             | rgb(150, 122, 88)
  highlands       | true          | 24             | rgb(172, 156, 96)
  hills           | true          | 42             | rgb(146, 164, 88)
  plains          | true          | 66             | rgb(102, 148, 72)
  lowlands        | true          | 93             | rgb(66, 126, 62)
  beach           | true          | 100            | rgb(222, 208, 150)
  shallows        | false         | 6              | rgb(86, 164, 200)
  shelf           | false         | 16             | rgb(52, 126, 180)
  slope           | false         | 34             | rgb(34, 96, 156)
  ocean           | false         | 60             | rgb(26, 78, 138)
  deep            | false         | 84             | rgb(21, 65, 122)
  abyss           | false         | 100            | rgb(17, 54, 108)
}

// The coast can be read from the colors alone: the sea is blue, and no land is.
claim every terrain: Terrain {
  rival = max(terrain.color.red, terrain.color.green)
  if terrain.is_land { terrain.color.blue < rival } else { terrain.color.blue > rival }
}

// Returns the share of the whole surface that should be in this band or a higher one, given the
// share of land that's requested.
pub fn Terrain.share_from_top(self, requested: Share) -> FineShare {
  if @is_land {
    percent_of(requested, @reach)
  } else {
    to_fine(requested) + percent_of(whole - requested, @reach)
  }
}

expect Terrain.beach.share_from_top(300_000) == 30_000_000
expect Terrain.abyss.share_from_top(300_000) == fine_whole
