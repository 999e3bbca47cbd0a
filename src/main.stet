import cli
import io
import system
import ./frame { Frame }
import ./globe { View }
import ./grid { Grid }
import ./legend
import ./map
import ./masses { Masses }
import ./options { Options, to_share }
import ./output { Output, PlanetFile, Reservation, SavedByAnother }
import ./planet { Planet }
import ./ppm { Color }
import ./sphere { Longitude, Position }
import ./strips { Strips }

data NoSuchMass { mass_count: Int }

// Holds only one row at a time, so a large image needs little memory.
fn save_image(
  folder: Output,
  file: PlanetFile,
  width: Int,
  height: Int,
  draw_row: fn(Int) -> List<Color>,
) {
  folder.save(file, add => {
    add(ppm.header(width, height))
    for row in 0..height { add(ppm.encode_row(draw_row(row))) }
  })
}

// Saves a flat picture of the whole planet, from rows that begin at 180° west.
fn save_map(folder: Output, file: PlanetFile, frame: Frame, draw_row: fn(Int) -> List<Color>) {
  grid = frame.grid
  save_image(folder, file, grid.columns(), grid.rows, row => frame.arrange(draw_row(row)))
}

// Files are changed only through an open folder, since another folder could take its name.
claim never uses files except [
  files.read,
  io.make_folders,
  io.sync_parent,
  io.Folder.open_to_edit,
  io.Folder.lock,
  io.Folder.remove,
  io.Folder.save_with,
]

fn run(options: Options) {
  // Once a folder is open, the run opens no other.
  claim before io.Folder.open_to_edit(_) { io.Folder.open_to_edit never returned _ }

  // The run has its turn before the long work, unless it has --face and couldn't open the folder.
  claim before Planet.new(_, _, _) {
    io.Folder.lock returned _ or (options.face is not none and io.Folder.open_to_edit failed _)
  }

  // One planet is made, as the options ask, and it's the one in both pictures and in the legend.
  claim Planet.new.calls.size <= 1
  claim before Planet.new(seed, share, cells) {
    seed == options.seed and share == to_share(options.land) and cells.rows == options.size
  }

  claim before map.draw_row(drawn, _) { last Planet.new returned made and identical(made, drawn) }
  claim before globe.draw_row(drawn, _, _) {
    last Planet.new returned made and identical(made, drawn)
  }

  claim before legend.write(_, _, described, _, _) {
    last Planet.new returned made and identical(made, described)
  }

  // The masses that are drawn, listed and faced are that planet's.
  claim before Strips.of(searched) { last Planet.new returned made and identical(made, searched) }
  claim before Masses.of(joined) { last Strips.of returned made and identical(made, joined) }
  claim before Masses.draw_row(drawn, _, _) {
    last Masses.of returned made and identical(made, drawn)
  }

  claim before legend.write_masses(listed, _) {
    last Masses.of returned made and identical(made, listed)
  }

  claim before View.new(faced, _) {
    if options.face is some(number) {
      last Masses.of returned made and made.all.get(number.value - 1)?.position == faced
    }
  }

  // The centre doesn't turn the globe.
  claim before View.new(faced, size) {
    size == options.size
      and (options.face is not none
        or faced == Position.from_degrees(options.lat else 0.0, options.lon else 0.0))
  }

  // One frame is made, as the options ask. It arranges the rows, and the legend gives its middle.
  claim Frame.around.calls.size <= 1
  claim before Frame.around(asked, cells) {
    cells.rows == options.size and asked == sphere.longitude_from_degrees(options.centre else 0.0)
  }

  claim before Frame.arrange(used, _) { last Frame.around returned made and made == used }
  claim before legend.write(_, _, _, _, middle) {
    if options.centre is none {
      middle is none
    } else {
      last Frame.around returned made and middle == made.middle()
    }
  }

  // Whether the planet has the mass that --face names isn't known until the long work is done.
  reservation = Reservation(options.folder.path(), may_be_refused: options.face is not none)

  grid = Grid { rows: options.size }
  land = to_share(options.land)
  planet = Planet.new(options.seed, land, grid)
  needs_masses = options.masses is not none or options.face is not none
  found: Masses? = if needs_masses { Masses.of(Strips.of(planet)) } else { none }

  var facing = Position.from_degrees(options.lat else 0.0, options.lon else 0.0)
  if options.face is some(number) and found is some(land_masses) {
    mass = land_masses.all.get(number.value - 1)
      else fail NoSuchMass { mass_count: land_masses.all.size }
    facing = mass.position
  }

  frame = Frame.around(sphere.longitude_from_degrees(options.centre else 0.0), grid)

  folder = reservation.begin_saving()
  save_map(folder, :map, frame, row => map.draw_row(planet, row))

  view = View.new(facing, options.size)
  save_image(folder, :globe, view.size, view.size, y => globe.draw_row(planet, view, y))

  centre: Longitude? = if options.centre is none { none } else { frame.middle() }
  var text = legend.write(options.seed, land, planet, facing, centre)
  if options.masses is some(count) and found is some(land_masses) {
    save_map(folder, :masses, frame, row => land_masses.draw_row(count.value, row))
    text.add(legend.write_masses(land_masses, count.value))
  }

  folder.save(:legend, add => add(text))
  io.write_stdout(text)
}

fn main() -> u8 {
  options = cli.read<Options>("planet") catch e { return cli.report(e) }
  run(options) catch e {
    return match e {
      NoSuchMass(refusal) => {
        has = refusal.mass_count.with_noun("land mass", "land masses")
        cli.report(cli.invalid("planet", "--face: this planet has {system.unquoted_line(has)}"))
      }
      SavedByAnother(_) => {
        reason = "another run has saved there since this one began, so nothing was changed"
        io.report(1, "planet: {options.folder}: {system.unquoted_line(reason)}")
      }
      io.Error(reason) => io.report(1, "planet: {reason}")
    }
  }

  0
}
