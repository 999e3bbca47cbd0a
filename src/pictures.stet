// Saves the pictures as PPM files, a row at a time, so a large one needs little memory.
import ./frame { Frame }
import ./globe { View }
import ./map
import ./masses { Listing }
import ./output { Output, PlanetFile }
import ./planet { Planet }
import ./ppm { Color }

pub fn save_map(folder: Output, planet: Planet, frame: Frame) {
  save_flat(folder, :map, frame, row => map.draw_row(planet, row))
}

pub fn save_globe(folder: Output, planet: Planet, view: View) {
  save(folder, :globe, view.size, view.size, y => globe.draw_row(planet, view, y))
}

pub fn save_masses(folder: Output, listing: Listing, frame: Frame) {
  save_flat(folder, :masses, frame, row => listing.masses.draw_row(listing.count, row))
}

// Saves a flat picture of the whole planet, from rows that begin at 180° west.
fn save_flat(folder: Output, file: PlanetFile, frame: Frame, draw_row: fn(Int) -> List<Color>) {
  grid = frame.grid
  save(folder, file, grid.columns(), grid.rows, row => frame.arrange(draw_row(row)))
}

fn save(
  folder: Output,
  file: PlanetFile,
  width: Int,
  height: Int,
  draw_row: fn(Int) -> List<Color>,
) {
  folder.save(file, add => {
    add(ppm.header(width, height))
    for row in 0..height { add(ppm.encode_row(draw_row(row))) }
  })
}
