import cli
import io
import ./grid { Grid, ImageSize }
import ./map
import ./planet { Planet }
import ./ppm { Color }
import ./survey { Share, whole }

type Fraction = F64 where 0.0 <= it <= 1.0, "has to be from 0 to 1"

// Makes a planet, and saves map.ppm in FOLDER.
data Options {
  folder: cli.File,
  seed: u64 = 1,          // which planet to make
  land: Fraction = 0.3,   // the share of the surface that's land, from 0 to 1
  size: ImageSize = 512,  // the image's height in pixels. The map is twice as wide
}

Options is cli.Cli {
  folder as "FOLDER", land as "--land FRACTION", size as "--size PIXELS"
}

fn to_share(fraction: Fraction) -> Share {
  (fraction * F64(whole)).round().to_int(0, whole) else panic("a fraction is from 0 to 1")
}

// Holds only one row at a time, so a large image needs little memory.
fn save_image(path: Path, width: Int, height: Int, draw_row: fn(Int) -> List<Color>) {
  io.save_with(path, add => {
    add(ppm.header(width, height))
    for row in 0..height { add(ppm.encode_row(draw_row(row))) }
  })
}

fn run(options: Options) {
  folder = options.folder.path()
  io.make_folders(folder)

  grid = Grid { rows: options.size }
  planet = Planet.new(options.seed, to_share(options.land), grid)
  save_image("{folder}/map.ppm", grid.columns(), grid.rows, row => map.draw_row(planet, row))
}

fn main() -> u8 {
  options = cli.read<Options>("planet") catch e { return cli.report(e) }
  run(options) catch e { return io.report(1, "planet: {e}") }

  0
}
